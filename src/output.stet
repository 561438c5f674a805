// Keeps track of whether the terminal is keeping up with the frames.
//
// When a terminal is slow, term_ui goes on running its timers without drawing. The view has to know
// that, or the game would get ahead of the screen.
import screen_io { ScreenIo }

// No keys are read while a frame is being sent. So after one that took longer than this, the game
// waits as long again, for the keys that were typed meanwhile.
const stall_time = 100ms

pub shared port Output = Progress { is_behind, begin_frame, end_frame }

pub data Progress { is_sending: Bool = false, stall_ended: MonotonicTime? = none }

fn Progress.is_behind(self, now: MonotonicTime) -> Bool {
  @is_sending or (@stall_ended is some(ended) and now - ended < stall_time)
}

fn Progress.begin_frame(edit self) { @is_sending = true }

fn Progress.end_frame(edit self, began: MonotonicTime, now: MonotonicTime) {
  @is_sending = false
  if now - began > stall_time { @stall_ended = now }
}

// Passes every call on to the real screen, and tells `Output` about each frame.
pub data WatchedScreen {}

pub WatchedScreen is ScreenIo {
  forward size, palette, is_full_screen, hold, release, write, read, wait_for_resize, suspend

  fn draw(self, text: Str) -> ScreenIo.draw {
    began = Clock.monotonic()
    Output.begin_frame()
    drawn = ScreenIo.draw(text)
    Output.end_frame(began, Clock.monotonic())
    drawn
  }
}
