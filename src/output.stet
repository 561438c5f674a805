// Runs the view on the terminal, and keeps the game from getting ahead of what has been drawn.
//
// When a terminal is slow, term_ui goes on running its timers without drawing. So this watches the
// frames that go out and the keys that come in, and tells the view when the terminal is behind.
//
// It also decides when a verdict counts as drawn. Until then, keys apply to the frame before it.
// 1. A pass of the view has the verdict in sight, so `end_pass` makes it `ready`. A pass without
//    it, as in a window that's too small, starts this again.
// 2. A frame sets out with it, so `begin_frame` makes it `sent`.
// 3. The terminal takes that frame, and any keys that were typed before then are handled.
//    `has_drawn_verdict` is true from here on.
// 4. `run_pass` tells the app, before the view handles another key.
import colors { ColorSupport }
import screen_io { ScreenIo }
import extra/term_ui as ui
import ./app { App }
import ./view { InSight }

// No keys are read while a frame is being sent, or while earlier keys are being handled. If either
// takes longer than this, that's a stall or a backlog, and more keys may have been typed meanwhile.
// So a verdict waits as long again for them, and after a stall the game's clock does too.
const hold_up_time = 100ms

// Runs the view until the player quits, and calls `after_pass` each time that it has run.
pub fn run_view(
  edit app: App,
  support: ColorSupport,
  after_pass: concurrent fn(edit App),
) -> ui.Ending {
  options = ui.Options { uses_mouse: false, palette: support }
  with Output = TerminalWatch {}, ScreenIo = WatchedScreen {} {
    ui.run(edit app, options, (edit draft, edit provider) => with ui.View = edit provider {
      run_pass(edit draft, support)
      after_pass(edit draft)
    })
  }
}

fn run_pass(edit app: App, support: ColorSupport) {
  now = Clock.monotonic()
  if Output.has_drawn_verdict(now) { app.note_verdict_drawn() }
  in_sight = view.show(edit app, support, is_behind: Output.is_behind(now))
  Output.end_pass(in_sight)
}

shared port Output = TerminalWatch {
  is_behind,
  has_drawn_verdict,
  end_pass,
  begin_frame,
  end_frame,
  begin_read,
  end_read,
}

type VerdictStage = hidden | ready | sent

// How far the terminal has got with the frames, the keys and the verdict.
type TerminalWatch {
  is_sending: Bool = false,
  stall_ended: MonotonicTime? = none,
  verdict: VerdictStage = :hidden,
  keys_came: MonotonicTime? = none,      // When the keys that are being handled were read.
  backlog_ended: MonotonicTime? = none,  // When keys last took too long to handle.
}

fn is_soon_after(ended: MonotonicTime?, now: MonotonicTime) -> Bool {
  ended is some(time) and now - time < hold_up_time
}

fn TerminalWatch.is_behind(self, now: MonotonicTime) -> Bool {
  @is_sending or is_soon_after(@stall_ended, now)
}

// It isn't enough that the verdict was sent, while keys that were typed before that may be waiting.
// Keys that were read together all get the same answer, however long they take to handle.
fn TerminalWatch.has_drawn_verdict(self, now: MonotonicTime) -> Bool {
  time = @keys_came else now
  @verdict is :sent and not @is_behind(time) and not is_soon_after(@backlog_ended, time)
}

// The view runs several times for each frame, which shows the last of those passes.
fn TerminalWatch.end_pass(edit self, in_sight: InSight) {
  if in_sight is :no_verdict {
    @verdict = :hidden
  } else if @verdict is :hidden {
    @verdict = :ready
  }
}

fn TerminalWatch.begin_frame(edit self) {
  @is_sending = true
  if @verdict is :ready { @verdict = :sent }
}

fn TerminalWatch.end_frame(edit self, began: MonotonicTime, now: MonotonicTime) {
  @is_sending = false
  if now - began > hold_up_time { @stall_ended = now }
}

fn TerminalWatch.begin_read(edit self, now: MonotonicTime) {
  if @keys_came.take() is some(came) and now - came > hold_up_time { @backlog_ended = now }
}

fn TerminalWatch.end_read(edit self, now: MonotonicTime) { @keys_came = now }

// Passes every call on to the real screen, and tells `Output` about each frame and each read.
data WatchedScreen {}

WatchedScreen is ScreenIo {
  forward size, palette, is_full_screen, hold, release, write, wait_for_resize, suspend

  fn draw(self, text: Str) -> ScreenIo.draw {
    began = Clock.monotonic()
    Output.begin_frame()
    drawn = ScreenIo.draw(text)
    Output.end_frame(began, Clock.monotonic())
    drawn
  }

  fn read(self, max_bytes: Size) -> ScreenIo.read {
    Output.begin_read(Clock.monotonic())
    input = ScreenIo.read(max_bytes)
    if input is :bytes(_) { Output.end_read(Clock.monotonic()) }
    input
  }
}
