import ./arm { Angle }
import ./players { creek_game, place_near, wait_for_end }
import ./report
import ./samples { creek_angles }
import ./site { Site, tolerance }

fn verdict_of(game: Game) -> Text {
  ending = game.ending() else panic("the game isn't over")
  var frame = Frame.new((76, 4))
  draw_card(edit frame, 0, verdict(game, ending))
  frame.text()
}

// The left arm's first joint is 10 mm/m too high and 20 m from the middle, and the right arm's last
// is 3 mm/m too low and 5 m from it.
test "a miss gives both gaps in full" {
  var game = creek_game([42, 32, 18, 18, 8, 8, 2, -1])
  wait_for_end(edit game)
  expect verdict_of(game).contains("THE TIPS MISSED")
  expect verdict_of(game).contains("Height off by 215 mm (±150) ✗, slope by 7 mm/m (±20) │")
}

test "a gap gets a ✗ only if it's beyond its tolerance" {
  (errors, gaps) = each(
    ([0, 0, 0, 0, 0, 0, 25, -5], "150 mm (±150), slope by 20 mm/m (±20) │"),
    ([0, 0, 0, 0, 0, 0, -25, 6], "155 mm (±150) ✗, slope by 19 mm/m (±20) │"),
    ([0, 0, 0, 0, 0, 0, -25, 4], "145 mm (±150), slope by 21 mm/m (±20) ✗ │"),
    ([0, 0, 0, 0, 0, 0, 26, -5], "155 mm (±150) ✗, slope by 21 mm/m (±20) ✗ │"),
  )

  var game = creek_game(creek_angles(errors))
  wait_for_end(edit game)
  expect verdict_of(game).contains(gaps)
}

test "the verdict gives the gaps and the tolerances that it was judged by" (
  site: Site,
  seed: u64,
  angles: [Angle; 14],
) {
  var game = Game.new(site, seed)
  place_near(edit game, angles[..site.span])
  wait_for_end(edit game)
  if game.ending() == :storm { return }  // The tips never came together.

  text = verdict_of(game)
  (gap, limit) = (game.bridge.mismatch(), tolerance(site))
  expect text.contains("Height off by {gap.height.abs()} mm (±{limit.height})")
  expect text.contains("slope by {gap.slope.abs()} mm/m (±{limit.slope})")
  expect text.contains("✗, slope") == (gap.height.abs() > limit.height)
  expect text.contains("✗ │") == (gap.slope.abs() > limit.slope)
  expect text.contains("THE TIPS MEET!")
    == (gap.height.abs() <= limit.height and gap.slope.abs() <= limit.slope)
}

test "the storm's verdict counts the segments that were still needed" {
  var game = creek_game([32, 32, 18])
  wait_for_end(edit game)
  expect verdict_of(game).contains("The gap still needs 5 segments.")
}

test "the coffee on the screen is the figure that earns the stars on the screen" {
  (angles, coffee, stars) = each(
    (creek_angles([4, 4, -8, -8, 4, 4, 1, 0]), 80, "★★★"),
    (creek_angles([4, 4, -8, -8, 4, 4, 2, 0]), 79, "★★☆"),
    (creek_angles([8, 8, -16, -16, 8, 8, 3, 0]), 60, "★★☆"),
    (creek_angles([8, 8, -16, -16, 8, 8, 3, 1]), 59, "★☆☆"),
  )

  var game = creek_game(angles), log = Frame.new((76, 4))
  wait_for_end(edit game)
  report.draw_log(edit log, game)
  expect log.text().contains(" {coffee}%   ★★ at 60%, ★★★ at 80%")
  expect verdict_of(game).contains("THE TIPS MEET!  {stars}")
}
