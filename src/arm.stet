// One arm of the bridge: a chain of segments that sticks out from a bank and bends under its own
// weight.
//
// Heights are in millimeters above the road. Angles and slopes are in millimeters per meter, and
// are positive where the arm rises away from its bank. They're whole numbers, so the figures that
// the player sees are exactly the ones that are judged.

pub const segment_meters = 5

// The farthest that a joint's bolts reach, up or down.
pub const max_angle = 65

// The angle between a segment and the one before it.
pub type Angle = Int where -max_angle <= it <= max_angle

// How far a joint gives under one segment.
pub type Flex = Int where 1 <= it <= 4

// The outer end of a segment.
pub data Point { height: Int, slope: Int }

// `joints` has the angle at which each segment was fixed, starting at the bank.
pub type Arm { pub readonly flex: Flex, pub readonly joints: List<Angle> = [] }

pub fn Arm.new(flex: Flex) -> Arm { Arm { flex } }

pub fn Arm.size(self) -> Size { @joints.size }

pub fn Arm.fix(edit self, angle: Angle) {
  claim @joints == old @joints + [angle] and @flex == old @flex

  @joints.push(angle)
}

// How far a joint gives when it carries this many segments. Both their weight and their leverage
// grow with their number.
pub fn Arm.sag(self, carried: Int) -> Int { @flex * carried * carried }

// The change of slope at a joint, when the arm bears the weight of `load` segments in all.
pub fn Arm.bend(self, joint: Size, load: Int) -> Int {
  require joint < @size()

  @joints[joint] - @sag(load - joint)
}

// Where the first `count` segments end, when the arm bears the weight of `load` segments in all.
pub fn Arm.point(self, count: Size, load: Int) -> Point {
  require count <= @size()
  claim result.slope == slope_at(self, count, load)
  claim result.height == height_at(self, count, load)

  var slope = 0, height = 0
  for joint in 0..count {
    slope += @bend(joint, load)
    height += slope * segment_meters
  }

  Point { height, slope }
}

pub fn Arm.tip(self) -> Point { @point(@size(), @size()) }

pub spec fn slope_at(arm: Arm, count: Int, load: Int) -> Int {
  if count <= 0 or count > arm.joints.size { return 0 }
  carried = load - (count - 1)
  slope_at(arm, count - 1, load) + arm.joints[count - 1] - arm.flex * carried * carried
}

pub spec fn height_at(arm: Arm, count: Int, load: Int) -> Int {
  if count <= 0 { return 0 }
  height_at(arm, count - 1, load) + slope_at(arm, count, load) * segment_meters
}

// A new piece lowers the end of every earlier one, and tilts it down, at whatever angle it's fixed.
pub proof fn new_piece_lowers_the_rest(before: Arm, after: Arm, angle: Angle, count: Int) {
  require after.flex == before.flex, after.joints == before.joints + [angle]
  require 1 <= count <= before.joints.size
  claim slope_at(after, count, after.joints.size) < slope_at(before, count, before.joints.size)
  claim height_at(after, count, after.joints.size) < height_at(before, count, before.joints.size)

  if count > 1 { new_piece_lowers_the_rest(before, after, angle, count - 1) }
}

// If two arms differ at one joint, they agree up to it, and part in a straight line beyond it.
pub proof fn error_carries_outward(good: Arm, bad: Arm, joint: Size, count: Size, load: Int) {
  require bad.flex == good.flex, bad.joints.size == good.joints.size
  require joint < good.joints.size, count <= good.joints.size
  require every i in 0..good.joints.size { i == joint or bad.joints[i] == good.joints[i] }

  spec error = bad.joints[joint] - good.joints[joint]
  claim slope_at(bad, count, load) - slope_at(good, count, load)
    == if count > joint { error } else { 0 }
  claim height_at(bad, count, load) - height_at(good, count, load)
    == if count > joint { error * (count - joint) * segment_meters } else { 0 }

  if count > 0 { error_carries_outward(good, bad, joint, count - 1, load) }
}
