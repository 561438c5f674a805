// Reaches a position in the game. A test starts at a `Place`, builds toward one of the game's
// endings, and then waits for the phase that it's about.
import ./app { App }
import ./arm { Angle }
import ./game { Ending, Game }
import ./players { Playable, drop_segments, place_straight, place_well, wait_for_end }
import ./samples { level_creek }

// Where an attempt has just begun.
pub type Place =
  | site  // Miller's Creek by itself.
  | first_leg
  | second_leg  // With 505 points and 5 spares.
  | last_spare  // The same after two rebuilds, so that any failure ends the road.

pub fn app_at(place: Place) -> App {
  if place is :first_leg { return new_road(1) }
  if place is :site {
    var app = App.new(1)
    app.start()
    return app
  }

  var app = after_first_leg()
  go_to_next_leg(edit app)
  if place is :last_spare {
    for _ in 0..2 {
      place_straight(edit app, 1)
      app.restart(0s)
    }
  }

  app
}

// Lets go of all the segments that this ending takes, which for the storm is none.
pub fn build_toward(edit player: any Playable, ending: Ending) {
  while player.current().bridge.is_building() and player.current().phase is not :over {
    match ending {
      :closed => place_well(edit player, 1)
      :missed => place_straight(edit player, 1)
      :short => drop_segments(edit player, 1)
      :storm => return
    }
  }
}

pub fn after_tick(take current: Game) -> Game {
  current.tick()
  current
}

fn new_road(seed: u64) -> App {
  var app = App.new(seed)
  app.choose(-1)
  app.start()
  app
}

fn go_to_next_leg(edit app: App) {
  expect app.game().bridge.status() is :closed
  wait_for_end(edit app)
  app.note_verdict_drawn()
  app.go_on(0s)
}

pub fn travel_to(edit app: App, leg: Int) {
  while app.road is some(current) and current.leg < leg {
    build_toward(edit app, :closed)
    go_to_next_leg(edit app)
  }
}

// The crane skips some angles on each pass. So this tries `play` on one road after another, until
// it finishes its bridge.
pub fn find_road(play: fn(edit App)) -> App {
  for seed in 0..300 {
    var app = new_road(u64(seed))
    play(edit app)
    if app.game().bridge.still_needed() == 0 { return app }
  }

  panic("no seed offers those angles")
}

// The last press has just closed leg 1 for 505 points.
pub fn after_first_leg() -> App {
  find_road((edit app) => { _ = place_exactly(edit app, level_creek, seconds: 41) })
}

// Searches the crane's passes for a way to fix just these angles, and finish with `seconds` on the
// clock if that's given. If there's no way, nothing changes.
pub fn place_exactly(edit app: App, angles: [Angle], seconds: Int? = none) -> Bool {
  angle = angles.first() else return seconds is none or app.game().seconds_left() == seconds
  var waiting = copy app
  while waiting.game().seconds_left() >= (seconds else 1) {
    if waiting.game().phase is :swinging and waiting.game().crane.angle == angle {
      var pressed = copy waiting
      pressed.let_go()
      if place_exactly(edit pressed, angles[1..], seconds) {
        app = pressed
        return true
      }
    }

    waiting.step()
  }

  false
}
