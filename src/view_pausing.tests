// Pausing, and the second after a resume in which Space does nothing.
import ./arm { Angle }
import ./game { Game, tick_time }
import ./keys { Key, escape, left }
import ./players { Playable, place_well }
import ./positions { after_tick }
import ./screens { steady_advice }
import ./sessions { Player }

fn Player.pause_and_resume(edit self) {
  @press("p")
  @wait(100ms)
  @press("p")
}

test "a pause leaves the advice and the gauges as they were" {
  var player = Player.watching(30)
  if each(false, true) { player.pause_and_resume() }
  before = player.screen()
  player.press("p")
  player.wait(2s)
  expect player.screen().contains("Paused")
  expect player.screen().lines()[19..23] == before.lines()[19..23]
}

test "a pause stops on the angle that was drawn, even if the next frame is overdue" {
  var player = Player.watching(29)
  seen = player.reading("Angle")
  before = copy player.app.game()
  player.session.advance(tick_time)
  player.press("p")
  expect player.shows(["Paused"]) and player.reading("Angle") == seen
  player.press("p")
  player.wait(tick_time)
  expect player.reading("Angle") == after_tick(before).crane.angle
}

test "a pause on the last frame before the storm holds it off" {
  var player = Player.new()
  player.press(left + left + " ")
  player.skip_until(now => now.time_left() == tick_time)
  seen = player.reading("Angle") else panic("no angle is shown")
  player.session.advance(tick_time)
  player.press("p")
  expect player.shows(["Thunder Gorge", "The storm will wait.", "Storm in 0:01"])
  expect player.reading("Angle") == seen
  player.press("p")
  player.wait(tick_time)
  expect player.shows(["THE STORM IS HERE"])
}

test "pauses that end a second before the next press change nothing" {
  var steady = Player.new(), pausing = Player.new()
  steady.press(" ")
  pausing.press(" ")
  for segment in 0..8 {
    place_well(edit steady, 1)
    pressed_at = steady.app.game().time
    if segment is 0 | 3 | 7 {
      pausing.skip_until(now => now.time == pressed_at - 1s)
      pausing.pause_and_resume()
      pausing.wait(1s)
    }

    pausing.skip_until(now => now.time == pressed_at)
    pausing.press(" ")
  }

  steady.skip_until(now => now.phase is :over)
  pausing.skip_until(now => now.phase is :over)
  expect pausing.app.game().bridge == steady.app.game().bridge
  expect pausing.app.game().time_left() == steady.app.game().time_left()
  expect pausing.app.best_stars(:creek) == 3 and steady.app.best_stars(:creek) == 3
  expect pausing.screen() == steady.screen() and steady.screen().contains("THE TIPS MEET!  ★★★")
}

test "Space that comes with a resume does nothing, and isn't remembered" {
  var player = Player.watching(30)
  player.press("p")
  player.press("p ")
  expect player.reading("Supply") == 12 and player.app.game().phase is :swinging
  expect player.advice() == steady_advice
  player.wait(2s)
  expect player.reading("Supply") == 12
  expect player.advice().starts_with("Segment 1 of 4 on the left.")
}

test "Space right after a resume drops nothing in the river" {
  var player = Player.watching(each(70, -70))
  player.pause_and_resume()
  player.press(" ")
  expect player.screen().contains("Supply 12 ■■■■■■■■□□□□ 4 spare")
}

test "Space works again on the frame that ends the second, at the angle that it shows" {
  var player = Player.watching(62)  // A second later, it's back within the bolts' reach.
  expect player.screen().contains("Storm in 1:11")
  left_at_pause = player.app.game().time_left()
  player.pause_and_resume()
  player.wait(975ms)
  player.press(" ")
  expect player.reading("Supply") == 12
  player.wait(25ms)
  seen = player.reading("Angle") else panic("no angle is shown")
  player.press(" ")
  expect player.app.game().bridge.left.joints == [Angle(seen)]
  expect player.app.game().time_left() == left_at_pause - 1s
  expect player.screen().contains("Storm in 1:10")
}

test "Space that comes with the tick that ends the second does nothing" {
  var player = Player.watching(60)
  paused_at = player.app.game().time
  player.pause_and_resume()
  player.wait(975ms)
  player.session.advance(tick_time)
  player.press(each(" ", "  "))
  expect player.reading("Supply") == 12 and player.app.game().time == paused_at + 1s
  player.press(" ")
  expect player.reading("Supply") == 11
}

test "a pause, a resume and Space that all come with a tick start a whole second" {
  var player = Player.watching(30)
  player.session.advance(tick_time)
  player.press("pp ")
  player.wait(975ms)
  player.press(" ")
  expect player.reading("Supply") == 12
  player.wait(25ms)
  player.press(" ")
  expect player.reading("Supply") == 11
}

test "each resume starts the second afresh" {
  var player = Player.watching(30)
  for _ in 0..2 {
    player.pause_and_resume()
    player.wait(600ms)
  }

  player.press(" ")
  expect player.reading("Supply") == 12
  player.wait(400ms)
  player.press(" ")
  expect player.reading("Supply") == 11
}

test "the storm can arrive within the second" {
  var player = Player.new()
  player.press(" ")
  place_well(edit player, 7)
  player.skip_until(now => now.time_left() == 500ms)
  player.pause_and_resume()
  for _ in 0..20 {
    expect player.advice() == steady_advice
    player.press(" ")
    player.wait(tick_time)
  }

  expect player.screen().contains("THE STORM IS HERE")
  expect player.screen().contains("The gap still needs 1 segment.")
  expect player.advice() == "The crew has stopped work."
}

test "the second stands still while the window is too small, which starts none of its own" {
  has_paused = each(false, true)
  var player = Player.watching(30)
  if has_paused { player.pause_and_resume() }
  player.session.resize((60, 24))
  _ = player.screen()
  player.wait(2s)
  player.session.resize((80, 24))
  _ = player.screen()
  player.press(" ")
  expect player.reading("Supply") == if has_paused { 12 } else { 11 }
}

test "a new attempt doesn't wait for the last one's second" {
  var player = Player.watching(60)
  player.pause_and_resume()
  for key in each("r", "pr", escape + " ").chars { player.press("{key}") }
  player.skip_until(now => now.phase is :swinging)
  player.press(" ")
  expect player.reading("Supply") == 11
}

test "a segment that arrives within the second has to wait for its end" {
  (paused_at, settling, steadying) =
    each((800ms, 300ms, 700ms), (125ms, 975ms, 25ms), (100ms, 1s, 0s), (50ms, 1050ms, 0s))
  var player = Player.watching(30)
  player.press(" ")
  player.wait(paused_at)
  player.pause_and_resume()
  for (advice, time) in [
    ("Fixed. The left arm takes the weight.", settling),
    (steady_advice, steadying),
  ] {
    for _ in 0..time.ms() / tick_time.ms() {
      expect player.advice() == advice
      player.press(" ")
      player.wait(tick_time)
    }
  }

  expect player.advice().starts_with("Segment 1 of 4 on the right.")
  expect player.reading("Supply") == 11
  player.press(" ")
  expect player.reading("Supply") == 10
}

test "during the second, every frame is as it would have been, apart from the advice" {
  var plain = Player.watching(-30), resumed = Player.watching(-30)
  resumed.pause_and_resume()
  for _ in 0..40 {
    expect resumed.screen() == plain.screen().replace(plain.advice(), steady_advice)
    resumed.press(" ")
    resumed.wait(tick_time)
    plain.wait(tick_time)
  }

  expect resumed.screen() == plain.screen()
}

type SpaceOrP = Key where it is :space | :p
type Burst = List<SpaceOrP> where 1 <= it.size <= 3
type Ticks = Int where 0 <= it <= 45

// Keys that come together. If `is_with_tick`, a tick that hasn't been drawn comes with them.
data Step { wait: Ticks, keys: Burst, is_with_tick: Bool }

// The rules on a pause and the second after it, on a game that's never told of a pause. It's
// written from NOTES.md, and shares no code with App. `locked` counts ticks.
type Model { game: Game, is_paused: Bool = false, locked: Int = 0 }

fn Model.tick(edit self) {
  if @is_paused { return }
  @game.tick()
  @locked = max(@locked - 1, 0)
}

// Every key goes by the frame before the tick, and a pause stops on that frame.
fn Model.press(edit self, keys: Burst, is_with_tick: Bool) {
  for key in keys {
    if key is :p {
      if @is_paused { @locked = 40 }
      @is_paused = not @is_paused
    } else if not @is_paused and @locked == 0 {
      @game.release()
    }
  }

  if is_with_tick and not keys.has(:p) { @tick() }
}

// These few steps can't bring the storm or finish the arms.
test "any mix of pauses and presses agrees with a game that was never paused" (steps: [Step; 7]) {
  set_time_limit(120s)
  var player = Player.watching(0), model = Model { game: player.app.game() }
  for step in steps {
    if not model.game.bridge.is_building() { return }  // Too many segments have fallen.
    for _ in 0..step.wait {
      player.app.step()
      model.tick()
    }

    is_held_up = model.game.phase is :swinging and model.locked > 0
    expect (player.advice() == steady_advice) == is_held_up
    if step.is_with_tick { player.session.advance(tick_time) }
    player.press(step.keys.map(key => key.typed).join(""))
    model.press(step.keys, step.is_with_tick)

    shown = player.app.game()
    expect shown.bridge == model.game.bridge and shown.crane.angle == model.game.crane.angle
    expect shown.time_left() == model.game.time_left()
    expect (player.app.mode is :paused) == model.is_paused
  }
}
