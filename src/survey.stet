// The surveyor's help: where the arms will end up, and which angle to aim for.
import ./arm { Angle, Arm, max_angle, segment_meters }
import ./bridge { Bank, Bridge, Mismatch, builds_on, is_complete }
import ./site { tolerance }

// How many segments the next joint will carry in the end, counting its own.
fn final_load(bridge: Bridge) -> Int {
  bank = bridge.next_bank()
  bridge.full_size(bank) - bridge.arm(bank).size()
}

// The angle in the drawings for the next joint. It's as high as that joint will sag in the end.
pub fn drawn_angle(bridge: Bridge) -> Angle {
  Angle(bridge.arm(bridge.next_bank()).sag(final_load(bridge)))
}

// The finished bridge, if the next segment is fixed at `angle` and the rest follow the drawings.
pub fn forecast(bridge: Bridge, angle: Angle) -> Bridge {
  require bridge.is_building()
  claim is_forecast(result, bridge, angle)

  var planned = bridge
  planned.fix(angle)
  while planned.is_building() { planned.fix(drawn_angle(planned)) }

  planned
}

// Whether `finished` is `bridge` with `angle` at its next joint, and no bend at any later one once
// the arms bear their whole weight.
pub spec fn is_forecast(finished: Bridge, bridge: Bridge, angle: Angle) -> Bool {
  (on_left, on_right) = (bridge.left.joints.size, bridge.right.joints.size)
  is_complete(finished)
    and builds_on(bridge, finished)
    and finished.lost == bridge.lost
    and if on_left == on_right {
      finished.left.joints.get(on_left) == angle
        and is_straight_from(finished.left, on_left + 1)
        and is_straight_from(finished.right, on_right)
    } else {
      finished.right.joints.get(on_right) == angle
        and is_straight_from(finished.right, on_right + 1)
        and is_straight_from(finished.left, on_left)
    }
}

spec fn is_straight_from(arm: Arm, first: Int) -> Bool {
  every joint in first..arm.joints.size {
    carried = arm.joints.size - joint
    arm.joints[joint] == arm.flex * carried * carried
  }
}

// The angle for the next segment that leaves the gentlest way to close the bridge. It's the one in
// the drawings until there's an error to make up for.
pub fn best_angle(bridge: Bridge) -> Angle {
  require bridge.is_building()

  drawn = drawn_angle(bridge)
  slack = slack_after_next(bridge)
  angles = List.filled_by(2 * max_angle + 1, i => Angle(i - max_angle))
  best = angles.min_by(angle => {
    F64(angle - drawn).powi(2) + slack.cost_of(forecast(bridge, angle).mismatch())
  })

  best else panic("there's always an angle")
}

// How easily a mismatch can still be absorbed, as a symmetric matrix over height and slope.
type Slack { height: F64, shared: F64, slope: F64 }

// The smallest sum of squared bumps that would absorb this mismatch, found by least squares.
fn Slack.cost_of(self, mismatch: Mismatch) -> F64 {
  (height, slope) = (F64(mismatch.height), F64(mismatch.slope))
  weighted = @slope * height * height - 2.0 * @shared * height * slope + @height * slope * slope
  weighted / (@height * @slope - @shared * @shared)
}

// A mismatch that uses the whole tolerance counts as a bump of this size. It's large, so that
// closing the bridge comes before a smooth ride.
const bump_at_tolerance = 60.0

// The tolerance absorbs a little, and each later joint absorbs more by its distance from the tip.
fn slack_after_next(bridge: Bridge) -> Slack {
  limit = tolerance(bridge.site)
  var slack = Slack {
    height: (F64(limit.height) / bump_at_tolerance).powi(2),
    shared: 0.0,
    slope: (F64(limit.slope) / bump_at_tolerance).powi(2),
  }

  for bank in Bank.all {
    hanging = if bank == bridge.next_bank() { 1 } else { 0 }
    for from_tip in 1..=bridge.full_size(bank) - bridge.arm(bank).size() - hanging {
      lever = F64(from_tip * segment_meters)
      slack.height += lever * lever
      slack.shared += if bank is :left { lever } else { -lever }
      slack.slope += 1.0
    }
  }

  slack
}
