// The test truck's readings as it drives from left to right, and its verdict on the ride.
import ./arm { height_at, slope_at }
import ./bridge { Bridge }

// What the truck feels at one joint. `kink` is the change of slope, which is positive in a dip and
// negative on a crest. `step` is how far the road jumps up, which it can do only between the tips.
pub data Bump { kink: Int, step: Int }

pub type Severity = smooth | ripple | bump | jolt | slam

pub type Stars = Int where 0 <= it <= 3

// One reading for every joint, including those at the banks and the one between the tips.
pub fn readings(bridge: Bridge) -> List<Bump> {
  require bridge.still_needed() == 0
  claim result.size == bridge.site.span + 1
  claim every joint in 0..result.size { is_felt_at(result[joint], bridge, joint) }

  var bumps = List<Bump>()
  for joint in 0..=bridge.site.span { bumps.push(reading_at(bridge, joint)) }

  bumps
}

fn reading_at(bridge: Bridge, joint: Size) -> Bump {
  require bridge.still_needed() == 0, joint <= bridge.site.span
  claim is_felt_at(result, bridge, joint)

  middle = bridge.left.size()
  if joint < middle {
    return Bump { kink: bridge.left.bend(joint, middle), step: 0 }
  }

  if joint > middle {
    return Bump { kink: bridge.right.bend(bridge.site.span - joint, bridge.right.size()), step: 0 }
  }

  gap = bridge.mismatch()
  Bump { kink: -gap.slope, step: -gap.height }
}

// Whether this bump is the difference between the road just after a joint and just before it.
spec fn is_felt_at(bump: Bump, bridge: Bridge, joint: Int) -> Bool {
  (on_left, on_right) = (bridge.left.joints.size, bridge.right.joints.size)
  step = height_at(bridge.right, on_right, on_right) - height_at(bridge.left, on_left, on_left)
  bump.kink == road_slope(bridge, joint) - road_slope(bridge, joint - 1)
    and bump.step == if joint == on_left { step } else { 0 }
}

// The slope of a segment from left to right. The roads on the banks are level.
spec fn road_slope(bridge: Bridge, segment: Int) -> Int {
  if segment < 0 or segment >= bridge.site.span { return 0 }
  (on_left, on_right) = (bridge.left.joints.size, bridge.right.joints.size)
  if segment < on_left { return slope_at(bridge.left, segment + 1, on_left) }
  -slope_at(bridge.right, bridge.site.span - segment, on_right)
}

// A step of a centimeter shakes the truck as much as a kink of one millimeter per meter.
pub fn Bump.shake(self) -> Int { @kink.abs() + @step.abs().ceil_div(10) }

pub fn Bump.severity(self) -> Severity { severity_of(@shake()) }

table severity_of(shake: Int) -> Severity {
  0..=2   => :smooth
  3..=7   => :ripple
  8..=15  => :bump
  16..=30 => :jolt
  else    => :slam
}

// The percentage that's left in the driver's cup. A long bridge is no harder on it than a short
// one.
pub fn coffee_left(felt: [Bump], joint_count: Size) -> Int {
  require joint_count > 0
  claim 0 <= result <= 100

  // No bump is too small to spill some.
  claim (result == 100) == every bump in felt { bump.kink == 0 and bump.step == 0 }

  max(100 - (5 * felt.sum(bump => bump.shake())).ceil_div(joint_count), 0)
}

pub const coffee_for_two_stars = 60
pub const coffee_for_three_stars = 80

pub fn stars(bridge: Bridge) -> Stars {
  claim (result > 0) == (bridge.status() is :closed)

  // The figures are README.md's, and are written out so that a slip in a constant shows.
  claim if bridge.status() is :closed {
    left = coffee_left(readings(bridge), bridge.site.span + 1)
    (result >= 2) == (left >= 60) and (result == 3) == (left >= 80)
  }

  if bridge.status() is not :closed { return 0 }
  bumps = readings(bridge)
  coffee = coffee_left(bumps, bumps.size)
  if coffee >= coffee_for_three_stars { 3 } else if coffee >= coffee_for_two_stars { 2 } else { 1 }
}
