// A game, together with the frame of it that the player sees.
//
// Those differ in two cases, and a key then applies to the frame. If the terminal is behind, a key
// is delivered right after the overdue tick, with no frame between them. And a verdict may take any
// time to be drawn.
//
// `now` is the screen's clock, which is the same for a key and a tick just when they come together.
import ./game { Game }

// How long the game stays ahead of the player: for the instant of a tick, or until its verdict has
// been drawn.
type Lag = during_tick(Duration) | until_verdict_drawn

type LastFrame { game: Game, lag: Lag }

pub type Playback { pub readonly game: Game, last_frame: LastFrame? = none }
  // Only time passes unseen, and a verdict always waits to be drawn.
  claim if @last_frame is some(frame) {
    frame.game.bridge == @game.bridge
      and frame.game.time <= @game.time
      and if frame.lag is :until_verdict_drawn {
        @game.phase is :over and frame.game.phase is not :over
      } else {
        (@game.phase is :over) == (frame.game.phase is :over)
      }
  }

pub spec fn is_in_step(playback: Playback) -> Bool { playback.last_frame is none }

pub spec fn has_drawn_verdict(playback: Playback) -> Bool {
  playback.game.phase is :over
    and if playback.last_frame is some(frame) { frame.lag is not :until_verdict_drawn }
}

// Whether keys that come with a tick at `now` still apply to the game from before it, or to the
// frame before a verdict that hasn't been drawn.
pub spec fn hides_tick(before: Playback, after: Playback, now: Duration) -> Bool {
  if before.last_frame is some(frame) and frame.lag is :until_verdict_drawn {
    identical(after.seen(now), frame.game)
  } else {
    identical(after.seen(now), before.game)
  }
}

pub fn Playback.new(take game: Game) -> Playback { Playback { game } }

// The game as it was drawn last, for a key that's delivered at `now`.
pub fn Playback.seen(self, now: Duration) -> read Game {
  claim (result.phase is :over) == has_drawn_verdict(self)

  frame = @last_frame else return @game
  if frame.lag is :during_tick(time) and time != now { @game } else { frame.game }
}

fn Playback.awaits_verdict(self) -> Bool { @last_frame?.lag is some(:until_verdict_drawn) }

// From now on, keys apply to the verdict. src/output.stet says when that is.
pub fn Playback.note_verdict_drawn(edit self) {
  if @awaits_verdict() { @last_frame = none }
}

// Goes back to the last frame, from a tick or a skipped drive that the player hasn't seen.
pub fn Playback.take_back_unseen(edit self, now: Duration) { self = Playback.new(@seen(now)) }

pub fn Playback.tick(edit self, now: Duration) {
  if @awaits_verdict() { return @game.tick() }

  var after = @game
  after.tick()
  brings_verdict = after.phase is :over and @game.phase is not :over
  lag: Lag = if brings_verdict { :until_verdict_drawn } else { :during_tick(now) }
  @last_frame = LastFrame { game: replace(edit @game, after), lag }
}

// Lets go on the last frame, so the press comes before a tick that the player hasn't seen.
pub fn Playback.release(edit self, now: Duration) {
  has_ticked = @game.time > @seen(now).time
  @take_back_unseen(now)
  @game.release()
  if has_ticked { @tick(now) }
}

pub fn Playback.skip_drive(edit self, now: Duration) {
  proved require @seen(now).phase is :driving

  @take_back_unseen(now)
  @last_frame = LastFrame { game: @game, lag: :until_verdict_drawn }
  @game.skip_drive()
}
