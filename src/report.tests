import ./arm { Angle }
import ./players {
  creek_game, place_near, place_straight, wait_for_angle, wait_for_end, wait_for_swing,
}
import ./screens { number_after }
import ./site { Site }

type Width = Int where 76 <= it <= 250

fn log_of(game: Game, columns: Int = 80) -> Text {
  var frame = Frame.new((columns, instruments.rows))
  draw_log(edit frame, game)
  frame.text()
}

test "the driver says what each bump was" {
  expect describe(Bump { kink: 0, step: 0 }) == "smooth: no kink"
  expect describe(Bump { kink: 9, step: 0 }) == "bump: a dip of 9 mm/m"
  expect describe(Bump { kink: -4, step: -300 }) == "slam: a crest of 4 mm/m and a 300 mm step down"
}

test "the tally counts every joint once" {
  felt = [0, 1, -5, 40, -40].map(kink => Bump { kink, step: 0 })
  expect tally(felt) == "2 smooth joints, 1 ripple, 2 slams."
}

// The left arm's first joint is 10 mm/m too high, so its tip is 200 mm above the other. The right
// arm's last joint is 3 mm/m too low, which adds 15 mm.
test "the log gives the step between the tips, and which way it goes" {
  var game = creek_game([42, 32, 18, 18, 8, 8, 2, -1])
  wait_for_end(edit game)
  expect log_of(game).lines() == [
    " Truck: I'm across. 6 smooth joints, 1 ripple, 1 bump, 1 jolt.",
    " mm/m  +10      0       0       0       │      -3       0       0       0",
    "                            -7 and a 215 mm step down",
    " Driver's coffee ████████████████░░░░ 76%",
  ]
}

test "the log says that there's no step only if the tips are level" {
  (last_angle, words) = each((2, "0 and no step"), (3, "-1 and a 5 mm step up"))
  var game = creek_game([32, 32, 18, 18, 8, 8, 2, last_angle])
  wait_for_end(edit game)
  expect log_of(game).lines()[2].trim() == words
}

test "each reading appears below its joint as the truck gets there, and none hides another" (
  site: Site,
  seed: u64,
  angles: [Angle; 14],
  columns: Width,
) {
  var game = Game.new(site, seed)
  place_near(edit game, angles[..site.span])
  wait_for_swing(edit game)
  if game.ending() == :storm { return }  // No truck comes.

  bumps = truck.readings(game.bridge)
  stage = Stage.new(columns, 18, site)
  var figures = "mm/m"
  for joint, bump in bumps {
    expect log_of(game, columns).lines()[1].words().list().join(" ") == figures
    while game.joints_crossed() <= joint { game.tick() }

    text = log_of(game, columns)
    lines = text.lines()
    expect lines[1].char_list()[stage.left_edge + joint * stage.segment_columns] != ' '
    expect lines[0].ends_with("{describe(bump)}.")
    cup = lines[3].replace("█", "").replace("░", "")
    expect number_after(cup, "coffee") == truck.coffee_left(bumps[..joint + 1], bumps.size)
    if joint == game.bridge.left.size() {
      figures.add(" │")
      expect number_after(lines[2], " ") == bump.kink
      expect (number_after(lines[2], " and a ") else 0) == bump.step.abs()
      expect lines[2].ends_with("step up") == (bump.step > 0)
    } else {
      figures.add(" {signed(bump.kink)}")
    }
  }

  expect log_of(game, columns).lines()[1].words().list().join(" ") == figures
}

test "readings of three digits don't run together at 80 columns" {
  var game = Game.new(:gorge, 1)
  place_near(edit game, [-65, -65, -65, -65])
  place_straight(edit game, 10)
  wait_for_end(edit game)
  expect log_of(game).lines()[1].words().count() == 1 + 15  // The unit, and each joint.
}

test "the longest readings stay apart, each below its joint, at every site and narrow width" {
  site = each(Site.all)
  var game = Game.new(site, 1)
  for _ in 0..site.span {
    wait_for_angle(edit game, -60, margin: 5)
    game.release()
  }

  wait_for_end(edit game)
  var figures = truck.readings(game.bridge).map(bump => signed(bump.kink))
  figures[game.bridge.left.size()] = "│"
  for columns in 76..=120 {
    (text, stage) = (log_of(game, columns), Stage.new(columns, 18, site))
    line = text.lines()[1]
    expect line.words().list().join(" ") == "mm/m {figures.join(" ")}"
    for joint in 0..=site.span {
      expect line.char_list()[stage.left_edge + joint * stage.segment_columns] != ' '
    }
  }
}
