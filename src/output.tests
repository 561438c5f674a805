// Simulated time stands still while keys are handled, so main.tests can't make that take long.
test "keys that take long to handle, and those waiting behind them, come before the verdict" {
  var progress = Progress.new(), now = Clock.monotonic()
  for _ in 0..3 {
    progress.begin_read(now)
    progress.end_read(now)
    expect not progress.has_drawn_verdict(now)
    now += 1s
    expect not progress.has_drawn_verdict(now)
    progress.end_pass(shows_verdict: true)
    progress.begin_frame()
    progress.end_frame(now, now)
  }

  progress.begin_read(now)
  expect progress.has_drawn_verdict(now + stall_time) and not progress.is_behind(now)
}
