// Simulated players, for the tests of several modules.
import ./game { Game }
import ./survey

pub fn wait_for_swing(edit current: Game) {
  while current.phase is :settling { current.tick() }
}

pub fn wait_for_end(edit current: Game) {
  while current.phase is not :over { current.tick() }
}

// Waits until the swinging segment is within `margin` of `target`, or the swinging stops.
pub fn wait_for_angle(edit current: Game, target: Int, margin: Int = 3) {
  wait_for_swing(edit current)
  while current.phase is :swinging and (current.crane.angle - target).abs() > margin {
    current.tick()
  }
}

// Places this many segments as near to the best angle as the first pass allows.
pub fn place_well(edit current: Game, count: Int) {
  for _ in 0..count {
    wait_for_angle(edit current, survey.best_angle(current.bridge))
    current.release()
  }
}

// Lets go of this many segments as soon as each arrives, so that they're fixed straight.
pub fn place_straight(edit current: Game, count: Int) {
  for _ in 0..count {
    wait_for_swing(edit current)
    current.release()
  }
}

pub fn drop_segments(edit current: Game, count: Int) {
  for _ in 0..count {
    wait_for_angle(edit current, 72)
    current.release()
  }
}
