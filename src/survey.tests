import random
import ./samples { built, level_creek }
import ./site { Site }

type Slip = Int where -5 <= it <= 5

test "the drawings give a level bridge at every site" {
  start = Bridge.new(each(Site.all))
  finished = forecast(start, drawn_angle(start))
  expect finished.status() is :closed
  arm = finished.arm(each(Bank.all))
  for count in 0..=arm.size() { expect arm.point(count, arm.size()).height == 0 }
}

test "the forecast shows an error at the size that it will have in the middle" {
  expect forecast(Bridge.new(:creek), 35).mismatch() == Mismatch { height: 60, slope: 3 }
  expect forecast(built(:creek, [35]), 35).mismatch() == Mismatch { height: 0, slope: 6 }
}

test "the forecast for the last segment is exactly what happens" (angles: [Angle; 8]) {
  expect forecast(built(:creek, angles[..7]), angles[7]) == built(:creek, angles)
}

test "the best angle follows the drawings while there's no error" {
  done = each(0..8)
  expect best_angle(built(:creek, level_creek[..done])) == level_creek[done]
}

test "after a joint that's too high, the best angle on that arm is lower than drawn" {
  expect best_angle(built(:creek, [45, 32])) < 18
}

test "aiming for the best angle closes every site, despite small slips" (
  site: Site,
  slips: [Slip; 14],
) {
  var bridge = Bridge.new(site)
  for slip in slips[..site.span] { bridge.fix(Angle(best_angle(bridge) + slip)) }
  expect bridge.status() is :closed
}

test "the best angle for the last segment closes the bridge, when only a few angles would" {
  bridge = built(:creek, [29, 14, 12, 36, 18, 10, 22])
  expect List
    .filled_by(131, i => i - 65)
    .any(angle => forecast(bridge, Angle(angle)).status() is :closed)
  expect forecast(bridge, best_angle(bridge)).status() is :closed
}

fn with_joint(take bridge: Bridge, angle: Angle) -> Bridge {
  if bridge.is_building() { bridge.fix(angle) }
  bridge
}

fn closes_by_the_marks(take bridge: Bridge) -> Bool {
  while bridge.is_building() { bridge.fix(best_angle(bridge)) }
  bridge.status() is :closed
}

// Each player slips until the marks can't save the bridge. No other angle may save it then.
test "the mark never loses a bridge that another angle would save" {
  set_time_limit(120s)
  (site, most_slip) = (each(Site.creek, Site.falls), each(25, 50, 100))
  var rng = random.new(1), hopeless = 0
  for _ in 0..60 {
    var bridge = Bridge.new(site)
    while bridge.is_building() and closes_by_the_marks(bridge) {
      slip = rng.below(2 * most_slip + 1) - most_slip
      bridge.fix(Angle((best_angle(bridge) + slip).clamp(-65, 65)))
    }

    if not bridge.is_building() { continue }
    hopeless += 1
    for angle in -65..=65 {
      expect not closes_by_the_marks(with_joint(bridge, Angle(angle)))
    }
  }

  expect hopeless > 0
}
