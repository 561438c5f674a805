// Simulated players, for the tests of several modules.
import random
import ./app { App }
import ./arm { Angle }
import ./game { Game, tick_time }
import ./site { Site }
import ./survey

const ticks_to_react = 28

// What a test can play with no clock.
pub trait Playable {
  step(edit self)
  let_go(edit self)
}

// No key comes at the time of these ticks, so each counts as seen.
pub App is Playable {
  fn step(edit self) { @tick(-1s) }
  fn let_go(edit self) { @release(0s) }
}

pub fn wait_for_swing(edit current: Game) {
  while current.phase is :settling { current.tick() }
}

pub fn wait_for_end(edit current: Game) {
  while current.phase is not :over { current.tick() }
}

// Waits until the swinging segment is within `margin` of `target`, or the swinging stops.
pub fn wait_for_angle(edit current: Game, target: Int, margin: Int = 3) {
  wait_for_swing(edit current)
  while current.phase is :swinging and (current.crane.angle - target).abs() > margin {
    current.tick()
  }
}

// Places this many segments as near to the best angle as the first pass allows.
pub fn place_well(edit current: Game, count: Int) {
  for _ in 0..count {
    wait_for_angle(edit current, survey.best_angle(current.bridge))
    current.release()
  }
}

// Lets go of this many segments as soon as each arrives, so that they're fixed straight.
pub fn place_straight(edit current: Game, count: Int) {
  for _ in 0..count {
    wait_for_swing(edit current)
    current.release()
  }
}

// Waits for an angle that's near this one, and that the bolts can reach.
pub fn wait_until_near(edit current: Game, angle: Angle) {
  wait_for_angle(edit current, angle.clamp(-62, 62), margin: 3)
}

// Places a segment near each of these angles, unless the storm comes first.
pub fn place_near(edit current: Game, angles: [Angle]) {
  for angle in angles {
    wait_until_near(edit current, angle)
    current.release()
  }
}

// A game at Miller's Creek whose joints have exactly these angles. The crane skips some angles on
// each pass, so this looks for a seed that offers them all before the storm.
pub fn creek_game(angles: [Angle]) -> Game {
  for seed in 0..100 {
    var current = Game.new(:creek, u64(seed))
    for angle in angles {
      wait_for_angle(edit current, angle, margin: 0)
      current.release()
    }

    if current.phase is not :over { return current }
  }

  panic("no seed offers those angles")
}

pub fn drop_segments(edit current: Game, count: Int) {
  for _ in 0..count {
    wait_for_angle(edit current, 72)
    current.release()
  }
}

// Plays to the end as a person might: it watches for a moment, aims for the best angle, and then
// presses early or late by about `jitter`.
pub fn play_with_jitter(site: Site, seed: u64, jitter: Duration) -> Game {
  var current = Game.new(site, seed), rng = random.new(seed + 1000)
  while current.bridge.is_building() and current.phase is not :over {
    wait_for_swing(edit current)
    for _ in 0..ticks_to_react { current.tick() }

    var on_time = copy current
    wait_for_angle(edit on_time, survey.best_angle(current.bridge), margin: 2)
    error = rng.normal() * jitter.float_seconds() / tick_time.float_seconds()
    press_at = on_time.time + tick_time * (error.round().to_int() else panic("it's finite"))
    while current.time < press_at { current.tick() }
    current.release()
  }

  wait_for_end(edit current)
  current
}
