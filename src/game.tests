import ./players { drop_segments, place_straight, place_well, wait_for_angle, wait_for_end }
import ./site { tolerance }

test "a press fixes the angle that the crane has, and a second press does nothing" {
  var game = Game.new(:creek, 1)
  wait_for_angle(edit game, 30)
  seen = game.crane.angle
  game.release()
  game.release()
  expect game.bridge.left.joints == [Angle(seen)] and game.bridge.right.size() == 0
  expect game.bridge.supply == 11 and game.last_release == :fixed(:left)
}

test "a segment that's let go beyond the reach of the bolts falls" {
  var game = Game.new(:creek, 1)
  wait_for_angle(edit game, each(70, -70))
  game.release()
  expect game.bridge.left.size() == 0 and game.bridge.lost == 1
  expect game.last_release is some(:fell(:left, _))
}

test "good timing closes every site" {
  site = each(Site.all)
  var game = Game.new(site, each(1, 2, 3))
  place_well(edit game, site.span)
  wait_for_end(edit game)
  expect game.ending() == :closed
}

test "holding the key down misses at every site" {
  site = each(Site.all)
  var game = Game.new(site, 1)
  place_straight(edit game, site.span)
  wait_for_end(edit game)
  expect game.ending() == :missed
}

test "the truck crosses every joint in order, whether the tips met or missed" {
  var game = Game.new(:creek, 1), counts = List<Int>()
  if each(true, false) { place_well(edit game, 8) } else { place_straight(edit game, 8) }
  while game.phase is not :over {
    counts.push_unique(game.joints_crossed())
    game.tick()
  }

  expect counts == [0, 1, 2, 3, 4, 5, 6, 7, 8, 9] and game.joints_crossed() == 9
}

test "the storm ends the work on time, and no truck comes" {
  var game = Game.new(:creek, 1)
  place_well(edit game, 7)
  wait_for_end(edit game)
  expect game.ending() == :storm and game.time == 75s and game.truck_position() is none
  game.release()
  game.tick()
  expect game.bridge.still_needed() == 1 and game.time_left() == 0s
}

test "a last segment that's fixed at the last moment beats the storm" {
  var game = Game.new(:creek, 1)
  place_well(edit game, 7)
  while game.time_left() > 2s { game.tick() }
  wait_for_angle(edit game, 0, margin: 60)
  game.release()
  left = game.time_left()
  wait_for_end(edit game)
  expect game.time > 75s and game.time_left() == left and game.joints_crossed() == 9
}

test "the work ends when too few segments are left" {
  var game = Game.new(:gorge, 1)
  drop_segments(edit game, 2)
  wait_for_end(edit game)
  expect game.ending() == :short and game.truck_position() is none
}

test "however it's played, a game ends" (site: Site, seed: u64, waits: [u8; 20]) {
  var game = Game.new(site, seed)
  for wait in waits {
    for _ in 0..wait {
      if game.phase is not :over { game.tick() }
    }

    game.release()
  }

  wait_for_end(edit game)
  expect game.time <= weather(site).storm + 11s and game.time_left() >= 0s
}

// Out of 40 attempts.
fn closings(site: Site, jitter: Duration) -> Int {
  List
    .filled_by(40, seed => players.play_with_jitter(site, u64(seed), jitter))
    .count(game => game.ending() == :closed)
}

test "a beginner usually closes the first site, and the last one takes practice" {
  expect closings(:creek, 80ms) >= 30
  expect closings(:gorge, 80ms) <= 16
  expect closings(:gorge, 25ms) >= 30
}

// The briefing tells a player who has no mark to keep both gaps small.
test "the sites with no mark can be closed by the gauges alone" {
  site = each(Site.canyon, Site.gulch, Site.gorge)
  var game = Game.new(site, each(1, 2, 3))
  limit = tolerance(site)
  for _ in 0..site.span {
    target = List.filled_by(121, i => Angle(i - 60)).min_by(angle => {
      gap = survey.forecast(game.bridge, angle).mismatch()
      max(gap.height.abs() * limit.slope, gap.slope.abs() * limit.height)
    })

    wait_for_angle(edit game, target else panic("there are angles"))
    game.release()
  }

  wait_for_end(edit game)
  expect game.ending() == :closed
}
