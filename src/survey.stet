// The surveyor's help: where the arms will end up, and which angle to aim for.
import ./arm { Angle, Arm, max_angle, segment_meters }
import ./bridge { Bank, Bridge, Mismatch, builds_on, is_complete }
import ./site { Tolerance }

// How many segments the next joint will carry in the end, counting its own.
fn final_load(bridge: Bridge) -> Int {
  bank = bridge.next_bank()
  bridge.full_size(bank) - bridge.arm(bank).size()
}

// The angle in the drawings for the next joint. It's as high as that joint will sag in the end.
pub fn drawn_angle(bridge: Bridge) -> Angle {
  Angle(bridge.arm(bridge.next_bank()).sag(final_load(bridge)))
}

// The finished bridge, if the next segment is fixed at `angle` and the rest follow the drawings.
pub fn forecast(bridge: Bridge, angle: Angle) -> Bridge {
  require bridge.is_building()
  claim is_forecast(result, bridge, angle)

  var planned = bridge
  planned.fix(angle)
  while planned.is_building() { planned.fix(drawn_angle(planned)) }

  planned
}

// Whether `finished` is `bridge` with `angle` at its next joint, and no bend at any later one once
// the arms bear their whole weight.
pub spec fn is_forecast(finished: Bridge, bridge: Bridge, angle: Angle) -> Bool {
  (on_left, on_right) = (bridge.left.joints.size, bridge.right.joints.size)
  is_complete(finished)
    and builds_on(bridge, finished)
    and finished.lost == bridge.lost
    and if on_left == on_right {
      finished.left.joints.get(on_left) == angle
        and is_straight_from(finished.left, on_left + 1)
        and is_straight_from(finished.right, on_right)
    } else {
      finished.right.joints.get(on_right) == angle
        and is_straight_from(finished.right, on_right + 1)
        and is_straight_from(finished.left, on_left)
    }
}

spec fn is_straight_from(arm: Arm, first: Int) -> Bool {
  every joint in first..arm.joints.size {
    carried = arm.joints.size - joint
    arm.joints[joint] == arm.flex * carried * carried
  }
}

// The angle for the next segment that leaves the gentlest way to close the bridge. It's the one in
// the drawings until there's an error to make up for. Closing comes before a smooth ride, so it
// never rules that out while another angle wouldn't.
pub fn best_angle(bridge: Bridge) -> Angle {
  require bridge.is_building()

  drawn = drawn_angle(bridge)
  (later, limit) = (later_joints(bridge), bridge.terms.tolerance)
  slack = Slack.new(later, limit)
  angles = List.filled_by(2 * max_angle + 1, i => Angle(i - max_angle))
  best = angles.min_by(angle => {
    gap = forecast(bridge, angle).mismatch()
    (not can_close(gap, later, limit), F64(angle - drawn).powi(2) + slack.cost_of(gap))
  })

  best else panic("there's always an angle")
}

// A joint that's still to be fixed. Each mm/m of its angle adds one to the slope gap, and `lever`
// to the height gap.
type LaterJoint { lever: Int, drawn: Int }

// The joints that come after the next one.
fn later_joints(bridge: Bridge) -> List<LaterJoint> {
  var later = List<LaterJoint>()
  for bank in Bank.all {
    hanging = if bank == bridge.next_bank() { 1 } else { 0 }
    for from_tip in 1..=bridge.full_size(bank) - bridge.arm(bank).size() - hanging {
      lever = from_tip * if bank is :left { segment_meters } else { -segment_meters }
      later.push(LaterJoint { lever, drawn: bridge.arm(bank).sag(from_tip) })
    }
  }

  later
}

// Whether some angles within the bolts' reach would bring a forecast's gap within the tolerance.
//
// The gaps that can be made up form a convex polygon, with a pair of sides for the height's
// tolerance, the slope's, and each joint. So it's enough to measure the gap across each pair.
fn can_close(gap: Mismatch, later: [LaterJoint], limit: Tolerance) -> Bool {
  // The gap if every later joint were fixed straight, in the middle of its reach.
  height = gap.height - later.sum(joint => joint.lever * joint.drawn)
  slope = gap.slope - later.sum(joint => joint.drawn)

  directions = later.map(joint => (1, -joint.lever)) + [(1, 0), (0, 1)]
  directions.all(((per_height, per_slope)) => {
    reach = max_angle * later.sum(joint => (per_height * joint.lever + per_slope).abs())
    allowed = per_height * limit.height + per_slope.abs() * limit.slope
    (per_height * height + per_slope * slope).abs() <= reach + allowed
  })
}

// How easily a mismatch can still be absorbed, as a symmetric matrix over height and slope.
type Slack { height: F64, shared: F64, slope: F64 }

// The smallest sum of squared bumps that would absorb this mismatch, found by least squares.
fn Slack.cost_of(self, mismatch: Mismatch) -> F64 {
  (height, slope) = (F64(mismatch.height), F64(mismatch.slope))
  weighted = @slope * height * height - 2.0 * @shared * height * slope + @height * slope * slope
  weighted / (@height * @slope - @shared * @shared)
}

// A mismatch that uses the whole tolerance counts as a bump of this size. It's large, so that
// the mark leaves room for a slip.
const bump_at_tolerance = 60.0

// The tolerance absorbs a little, and each later joint absorbs more by its distance from the tip.
fn Slack.new(later: [LaterJoint], limit: Tolerance) -> Slack {
  Slack {
    height: (F64(limit.height) / bump_at_tolerance).powi(2)
      + F64(later.sum(joint => joint.lever.pow(2))),
    shared: F64(later.sum(joint => joint.lever)),
    slope: (F64(limit.slope) / bump_at_tolerance).powi(2) + F64(later.size),
  }
}
