import ./arm { Angle }
import ./samples { built, creek_with, level_creek }
import ./site { Site }

test "a level bridge spills no coffee" {
  bridge = built(:creek, level_creek)
  expect readings(bridge) == List.filled(9, Bump { kink: 0, step: 0 })
  expect coffee_left(readings(bridge), 9) == 100 and stars(bridge) == 3
}

test "each error is felt at its own joint, and what's left of it between the tips" {
  bumps = readings(creek_with([4, -1, 0, 0, -6, 0, 0, 7]))
  expect bumps.map(bump => bump.kink) == [4, 0, -6, 0, -4, 7, 0, 0, -1]
  expect bumps.map(bump => bump.step) == [0, 0, 0, 0, -5, 0, 0, 0, 0]
}

test "driving over every bump brings the truck to the far road" (site: Site, angles: [Angle; 14]) {
  var slope = 0, height = 0
  for bump in readings(built(site, angles)) {
    slope += bump.kink
    height += bump.step + slope * arm.segment_meters
  }

  expect slope == 0 and height == 0
}

test "a bridge that closes earns fewer stars as it gets rougher" {
  expect stars(creek_with([6, 6, -12, -12, 6, 6, 0, 0])) == 2
  expect stars(creek_with([20, 20, -40, -40, 20, 20, 0, 0])) == 1
}

test "exactly 60% of the coffee earns two stars, and exactly 80% earns three" {
  (bridge, coffee, earned) = each(
    (creek_with([4, 4, -8, -8, 4, 4, 1, 0]), 80, 3),
    (creek_with([4, 4, -8, -8, 4, 4, 2, 0]), 79, 2),
    (creek_with([8, 8, -16, -16, 8, 8, 3, 0]), 60, 2),
    (creek_with([8, 8, -16, -16, 8, 8, 3, 1]), 59, 1),
  )

  expect coffee_left(readings(bridge), 9) == coffee and stars(bridge) == earned
}

test "a bridge that misses or is unfinished earns none, however smooth it is" {
  expect stars(creek_with([8, 0, 0, 0, 0, 0, 0, 0])) == 0
  expect stars(built(:creek, level_creek[..7])) == 0
}

test "a step counts toward how bad a bump is" {
  expect Bump { kink: -2, step: 0 }.severity() is :smooth
  expect Bump { kink: -2, step: 1 }.severity() is :ripple
  expect Bump { kink: 0, step: -400 }.severity() is :slam
}

test severity_of {
  2  => :smooth
  3  => :ripple
  7  => :ripple
  8  => :bump
  15 => :bump
  16 => :jolt
  30 => :jolt
  31 => :slam
}
