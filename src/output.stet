// Keeps track of whether the terminal is keeping up with the frames, and has had the verdict.
//
// When a terminal is slow, term_ui goes on running its timers without drawing. The view has to know
// that, or the game would get ahead of the screen.
import screen_io { ScreenIo }

// No keys are read while a frame is being sent. So after one that took longer than this, the game
// waits as long again, for the keys that were typed meanwhile.
const stall_time = 100ms

pub shared port Output = Progress {
  is_behind,
  has_drawn_verdict,
  end_pass,
  begin_frame,
  end_frame,
  begin_read,
  end_read,
}

// A verdict is `ready` once the view has it, and `sent` once a frame has set out with it.
type VerdictStage = hidden | ready | sent

pub type Progress {
  is_sending: Bool = false,
  stall_ended: MonotonicTime? = none,
  verdict: VerdictStage = :hidden,
  keys_came: MonotonicTime? = none,      // When the keys that are being handled were read.
  backlog_ended: MonotonicTime? = none,  // When keys last took as long to handle as a stall.
}

pub fn Progress.new() -> Progress { Progress {} }

fn is_soon_after(ended: MonotonicTime?, now: MonotonicTime) -> Bool {
  ended is some(time) and now - time < stall_time
}

fn Progress.is_behind(self, now: MonotonicTime) -> Bool {
  @is_sending or is_soon_after(@stall_ended, now)
}

// It isn't enough that the verdict was sent, while keys that were typed before that may be waiting.
// Keys that were read together all get the same answer, however long they take to handle.
fn Progress.has_drawn_verdict(self, now: MonotonicTime) -> Bool {
  time = @keys_came else now
  @verdict is :sent and not @is_behind(time) and not is_soon_after(@backlog_ended, time)
}

// The view runs several times for each frame, which shows the last of those passes.
fn Progress.end_pass(edit self, shows_verdict: Bool) {
  if not shows_verdict { @verdict = :hidden } else if @verdict is :hidden { @verdict = :ready }
}

fn Progress.begin_frame(edit self) {
  @is_sending = true
  if @verdict is :ready { @verdict = :sent }
}

fn Progress.end_frame(edit self, began: MonotonicTime, now: MonotonicTime) {
  @is_sending = false
  if now - began > stall_time { @stall_ended = now }
}

fn Progress.begin_read(edit self, now: MonotonicTime) {
  if @keys_came.take() is some(came) and now - came > stall_time { @backlog_ended = now }
}

fn Progress.end_read(edit self, now: MonotonicTime) { @keys_came = now }

// Passes every call on to the real screen, and tells `Output` about each frame and each read.
pub data WatchedScreen {}

pub WatchedScreen is ScreenIo {
  forward size, palette, is_full_screen, hold, release, write, wait_for_resize, suspend

  fn draw(self, text: Str) -> ScreenIo.draw {
    began = Clock.monotonic()
    Output.begin_frame()
    drawn = ScreenIo.draw(text)
    Output.end_frame(began, Clock.monotonic())
    drawn
  }

  fn read(self, max_bytes: Size) -> ScreenIo.read {
    Output.begin_read(Clock.monotonic())
    input = ScreenIo.read(max_bytes)
    if input is :bytes(_) { Output.end_read(Clock.monotonic()) }
    input
  }
}
