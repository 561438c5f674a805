// Simulated players, for the tests of several modules.
import random
import ./app { App }
import ./arm { Angle, max_angle }
import ./game { Game, tick_time }
import ./site { Site }
import ./survey

const ticks_to_react = 28

// The crane can move by more than 1 mm/m in a tick, and so skips angles. It never gets past one
// without coming this near, so a player with this margin needn't wait for a second pass.
const first_pass_margin = 3

// A Game, an App or a whole screen, all of which the helpers below can play.
pub trait Playable {
  current(self) -> read Game
  step(edit self)
  let_go(edit self)
}

pub Game is Playable {
  fn current(self) -> read Game { self }
  fn step(edit self) { @tick() }
  fn let_go(edit self) { @release() }
}

// No key comes at the time of these ticks, so each counts as seen.
pub App is Playable {
  fn current(self) -> read Game { @game() }
  fn step(edit self) { @tick(-1s) }
  fn let_go(edit self) { @release(0s) }
}

pub fn wait_until(edit player: any Playable, is_done: fn(Game) -> Bool) {
  while not is_done(player.current()) { player.step() }
}

pub fn wait_for_swing(edit player: any Playable) {
  wait_until(edit player, now => now.phase is not :settling)
}

pub fn wait_for_end(edit player: any Playable) {
  wait_until(edit player, now => now.phase is :over)
}

// Waits until a swinging segment `is_ready`, or the swinging stops.
fn wait_for_segment(edit player: any Playable, is_ready: fn(Game) -> Bool) {
  wait_for_swing(edit player)
  wait_until(edit player, now => now.phase is not :swinging or is_ready(now))
}

pub fn wait_for_angle(edit player: any Playable, target: Int, margin: Int = first_pass_margin) {
  wait_for_segment(edit player, now => (now.crane.angle - target).abs() <= margin)
}

// Waits for an angle that's near this one, and that the bolts can reach.
pub fn wait_until_near(edit player: any Playable, angle: Angle) {
  reach = max_angle - first_pass_margin
  wait_for_angle(edit player, angle.clamp(-reach, reach))
}

pub fn wait_for_best_angle(edit player: any Playable) {
  target = survey.best_angle(player.current().bridge)
  wait_for_angle(edit player, target)
}

// Places a segment near each of these angles. Like the helpers below, it gives up if the storm
// comes.
pub fn place_near(edit player: any Playable, angles: [Angle]) {
  for angle in angles {
    wait_until_near(edit player, angle)
    player.let_go()
  }
}

pub fn place_well(edit player: any Playable, count: Int) {
  for _ in 0..count {
    wait_for_best_angle(edit player)
    player.let_go()
  }
}

// Lets go of this many segments as soon as each arrives, so that they're fixed straight.
pub fn place_straight(edit player: any Playable, count: Int) {
  for _ in 0..count {
    wait_for_swing(edit player)
    player.let_go()
  }
}

pub fn drop_segments(edit player: any Playable, count: Int) {
  for _ in 0..count {
    wait_for_segment(edit player, now => now.crane.angle.abs() > max_angle)
    player.let_go()
  }
}

// A game at Miller's Creek whose joints have exactly these angles. The crane skips some angles on
// each pass, so this looks for a seed that offers them all before the storm.
pub fn creek_game(angles: [Angle]) -> Game {
  for seed in 0..100 {
    var current = Game.new(:creek, u64(seed))
    for angle in angles {
      wait_for_angle(edit current, angle, margin: 0)
      current.release()
    }

    if current.phase is not :over { return current }
  }

  panic("no seed offers those angles")
}

// Plays to the end as a person might: it watches for a moment, aims for the best angle, and then
// presses early or late by about `jitter`.
pub fn play_with_jitter(site: Site, seed: u64, jitter: Duration) -> Game {
  var current = Game.new(site, seed), rng = random.new(seed + 1000)
  while current.bridge.is_building() and current.phase is not :over {
    wait_for_swing(edit current)
    for _ in 0..ticks_to_react { current.tick() }

    // The margin is narrow, so that the error comes from the jitter.
    var on_time = copy current
    wait_for_angle(edit on_time, survey.best_angle(current.bridge), margin: 2)
    error = rng.normal() * jitter.float_seconds() / tick_time.float_seconds()
    press_at = on_time.time + tick_time * (error.round().to_int() else panic("it's finite"))
    while current.time < press_at { current.tick() }
    current.release()
  }

  wait_for_end(edit current)
  current
}
