// Simulated time stands still while keys are handled, so main.tests can't make that take long.
test "keys that take long to handle, and those waiting behind them, come before the verdict" {
  var watch = TerminalWatch {}, now = Clock.monotonic()
  for _ in 0..3 {
    watch.begin_read(now)
    watch.end_read(now)
    expect not watch.has_drawn_verdict(now)
    now += 1s
    expect not watch.has_drawn_verdict(now)
    watch.end_pass(:verdict)
    watch.begin_frame()
    watch.end_frame(now, now)
  }

  watch.begin_read(now)
  expect watch.has_drawn_verdict(now + hold_up_time) and not watch.is_behind(now)
}
