// How the crane rocks a segment.
import math { tau }
import random
import ./site { Weather }

// How far it swings in still air. That's past what a joint can hold, so a careless press costs a
// segment.
const reach = 76.0

// The share by which the swing has sped up when the storm arrives.
const storm_speedup = 0.35

// Gusts don't keep time with the swing, so no two swings are alike.
const gusts_per_swing = 2.3

// The largest angle that any weather can give.
pub const max_swing = 90

// `angle` is what the player sees, and what a press fixes. The phases are in whole turns.
pub type Crane { pub readonly angle: Int = 0, phase: F64, gust_phase: F64 }

// A segment arrives straight, and sets off up or down at random.
pub fn Crane.new(edit rng: random.Rng) -> Crane {
  phase = if rng.chance(0.5) { 0.0 } else { 0.5 }
  Crane { phase, gust_phase: if rng.chance(0.5) { 0.0 } else { 0.5 } }
}

// `wind` goes from 0 at the start to 1 when the storm arrives.
pub fn Crane.rock(edit self, time: Duration, weather: Weather, wind: F64) {
  turns = time.float_seconds() / weather.swing.float_seconds() * (1.0 + storm_speedup * wind)
  @phase += turns
  @gust_phase += turns * gusts_per_swing
  swing = reach * (tau * @phase).sin() + weather.gust * wind * (tau * @gust_phase).sin()
  @angle = swing.round().to_int(-max_swing, max_swing) else panic("the gusts are too strong")
}
