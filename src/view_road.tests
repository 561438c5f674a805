// The Long Road: its legs, its score, its spares and its rebuilds.
import ./arm { Angle }
import ./game { Ending, Phase, tick_time }
import ./keys { escape, left, right }
import ./players {
  Playable, drop_segments, place_near, place_straight, place_well, wait_for_best_angle, wait_until,
}
import ./positions { after_first_leg, find_road, place_exactly, travel_to }
import ./road { Road }
import ./samples { level_creek }
import ./sessions { Player, smallest }
import ./site { Site, tolerance }

test "Left from the first site shows the road, and Space starts its first leg" {
  var player = Player.new(smallest)
  player.press(left)
  expect player.shows(["6. The Long Road"])
  player.press(" ")
  player.skip_until(now => now.phase is :swinging)
  expect player.shows(["Miller's Creek", "Leg 1 of 15", "Supply 12 ■■■■■■■■□□□□ 4 spare"])
  expect player.shows(["tolerance ±150", "tolerance ±20", "▼"]) and player.reading("Score") == 0
}

test "Enter goes from a closed bridge at the last site to the road's entry" {
  var player = Player.new()
  player.press(left + left + " ")
  player.play_to(:closed, :driving)
  player.press("\r")
  player.press("\r")
  expect player.shows(["6. The Long Road"])
}

test "a closed leg counts from its closing press, and only Enter on its verdict goes on" {
  var player = Player.of(after_first_leg())
  for phase in [Phase.settling, :driving, :over] {
    player.skip_until(now => now.phase == phase)
    expect player.shows(["Leg 1 of 15", "Supply 5 □□□□□ 5 spare", "Storm in 0:41"])
    expect player.reading("Score") == 505 and not player.help().contains(" r ")
    expect player.ignores("r") and player.ignores(" ")
  }

  expect player.shows(["THE TIPS MEET!  ★★★", "You gain 505 points and a spare."])
  expect player.help() == "enter next leg  escape sites  q quit"
  expect not player.shows(["THE ROAD"])
  player.press(each("\r", "\r\r"))
  expect player.shows(["Otter Falls", "Leg 2 of 15", "Supply 16 ", "5 spare"])
  player.press(escape)
  player.press("y")
  player.press(right)
  expect player.shows(["1. Miller's Creek  ☆☆☆"])
}

test "every leg shows its own tolerances, and only the first two have the mark" {
  var player = Player.at(:first_leg)
  for leg in 1..=15 {
    travel_to(edit player.app, leg)
    player.skip_until(now => now.phase is :swinging)
    (site, percent) = (Site.all[(leg - 1) % 5], [100, 75, 50][(leg - 1) / 5])
    screen = player.screen()
    gauges = screen.lines()[smallest.1 - 3..]
    expect gauges[0].ends_with("±{tolerance(site).height * percent / 100}")
    expect gauges[1].ends_with("±{tolerance(site).slope * percent / 100}")
    expect screen.contains("▼") == (leg <= 2) and player.shows([site.title, "Leg {leg} of 15"])
  }
}

test "a bridge that's off by 75 mm and 15 mm/m closes on the second lap" {
  set_time_limit(120s)
  var before = Road.new()
  var player = Player.of(find_road((edit app) => {
    travel_to(edit app, 6)
    before = app.road else panic("it's on the road")
    _ = place_exactly(edit app, level_creek[..7] + [Angle(17)], seconds: 30)
  }))

  player.skip_until(now => now.phase is :over)
  expect player.shows(["THE TIPS MEET!  ★★☆", "75 mm (±112), slope by 15 mm/m (±15) ", " 78%"])
  expect player.shows(["You gain 350 points. ", " {before.spares} spare"])
  expect player.reading("Score") == before.score + 350
}

test "on later laps a miss scores nothing, and has a ✗ by the tolerances of its leg" {
  set_time_limit(120s)
  (leg, last, gaps) = each(
    (11, 17, "75 mm (±75), slope by 15 mm/m (±10) ✗"),
    (6, 18, "80 mm (±112), slope by 16 mm/m (±15) ✗"),
    (11, 18, "80 mm (±75) ✗, slope by 16 mm/m (±10) ✗"),
  )

  var score = 0
  var player = Player.of(find_road((edit app) => {
    travel_to(edit app, leg)
    score = app.road?.score else panic("it's on the road")
    _ = place_exactly(edit app, level_creek[..7] + [Angle(last)])
  }))

  player.skip_until(now => now.phase is :over)
  expect player.shows(["THE TIPS MISSED", gaps]) and player.reading("Score") == score
}

test "closing leg 15 opens the road, and scores the spares in hand" {
  set_time_limit(120s)
  (drops, supply, gains) = each(
    (0, "Supply 20 ■■■■■■■■■■■■■■□□□□□□ 6 spare", "1000 points (600 for spares)."),
    (3, "Supply 18 ■■■■■■■■■■■■■■□□□□ 4 spare", "900 points (500 for spares) and a spare."),
  )

  var start = Player.at(:first_leg)
  var player = Player.of(find_road((edit app) => {
    travel_to(edit app, 14)
    drop_segments(edit app, drops)
    travel_to(edit app, 15)
    start.app = app
    place_well(edit app, 13)
    wait_until(edit app, now => now.seconds_left() <= 20)
    wait_for_best_angle(edit app)
    if app.game().seconds_left() == 20 { app.let_go() }
  }))

  expect start.shows(["Thunder Gorge", supply, "Storm in 0:55", "±30", "±5"])
  score = (start.reading("Score") else panic("no score is shown"))
    + if drops == 0 { 1000 } else { 900 }
  expect player.reading("Score") == score and player.ignores("r")
  player.skip_until(now => now.phase is :driving)
  expect player.ignores("r")
  player.press("\r")
  expect player.shows([
    gains,
    "THE ROAD IS OPEN",
    "15 legs closed, for a score of {score}. New record!",
  ])
  expect player.shows(["████▙▖"])  // The tallest verdict leaves the truck in sight.
  player.press(each("r", "\r"))
  expect player.shows(["Leg 1 of 15", "Supply 12 "]) and player.reading("Score") == 0
}

test "r rebuilds a leg at any point before it closes, and fallen segments stay lost" {
  var player = Player.at(:first_leg)
  drop_segments(edit player, 1)
  place_near(edit player, [0])
  (ending, phase, keys) = each(
    (Ending.storm, Phase.settling, ""),
    (Ending.storm, Phase.settling, "p"),
    (Ending.storm, Phase.swinging, ""),
    (Ending.storm, Phase.over, ""),
    (Ending.missed, Phase.driving, ""),
    (Ending.missed, Phase.over, ""),
  )

  player.play_to(ending, phase)
  player.press(keys)
  expect player.help().ends_with("r rebuild  escape sites  q quit")
  player.press("r")
  expect player.shows(["Leg 1 of 15", "Supply 9 ■■■■■■■■□ 1 spare", "Storm in 1:15"])
  expect player.help() == "space fix the segment  p pause  escape sites  q quit"
  expect player.ignores("r")
}

test "r does nothing on a leg until a segment has been let go, so a slip pays for one rebuild" {
  var player = Player.at(:second_leg)
  expect player.help() == "space fix the segment  p pause  escape sites  q quit"
  expect player.ignores("r")
  place_well(edit player.app, 2)
  gap = each(0ms, 125ms)
  for _ in 0..3 {
    player.press("r")
    player.wait(gap)
  }

  expect player.shows(["Supply 14 ", " 3 spare"])
  player.press("p")
  expect player.help() == "p resume  escape sites  q quit" and player.ignores("r")
  expect player.shows(["Paused", " 3 spare"])
}

test "r rebuilds after a fall, and on a verdict with nothing let go" {
  var player = Player.at(:second_leg)
  drop_segments(edit player, 1)
  player.press("r")
  expect player.shows(["Supply 13 ", " 2 spare"])
  player.approach(:storm, :over)
  player.session.advance(tick_time)
  player.press("r")
  expect player.shows(["THE STORM IS HERE", " 2 spare"])
  expect player.help() == "enter rebuild  r rebuild  escape sites  q quit"
  player.press("r")
  expect player.shows(["Leg 2 of 15", "Supply 11 ", " 0 spare", "Storm in 1:10"])
}

test "with fewer than 2 spares, r does nothing until the last verdict" {
  var player = Player.at(:first_leg)
  drop_segments(edit player, 3)
  player.press("p")
  expect player.help() == "p resume  escape sites  q quit" and player.ignores("r")
  player.press("p")
  player.wait(1s)
  player.play_to(:missed, :driving)
  expect player.help() == "enter skip the drive  escape sites  q quit" and player.ignores("r")
  player.press("\r")
  expect player.help() == "enter new road  r new road  escape sites  q quit"
  player.press(each("r", "\r"))
  expect player.shows(["Leg 1 of 15", "Supply 12 ■■■■■■■■□□□□ 4 spare", "Storm in 1:15"])
}

test "two rebuilds use up the spares, and then the storm or a fall ends the road" {
  var player = Player.of(after_first_leg())
  player.skip_until(now => now.phase is :over)
  player.press("\r")
  place_straight(edit player, 2)
  drop_segments(edit player, 1)
  expect player.shows(["Supply 13 ■■■■■■■■■□□□□ 4 spare"])
  player.press("r")
  expect player.shows(["Supply 13 ■■■■■■■■■■■□□ 2 spare", "Storm in 1:10"])
  player.play_to(:missed, :driving)
  player.press("\r")
  expect player.shows(["THE TIPS MISSED", "A rebuild would cost 2 spares, and you have 2."])
  expect player.help() == "enter rebuild  r rebuild  escape sites  q quit"
  expect not player.shows(["THE ROAD"])
  player.press("\r")
  expect player.shows(["Supply 11 ■■■■■■■■■■■ 0 spare"]) and player.ignores("r")

  (drops, cause) = each((0, "THE STORM IS HERE"), (1, "TOO FEW SEGMENTS ARE LEFT"))
  drop_segments(edit player, drops)
  player.skip_until(now => now.phase is :over)
  expect player.shows([cause, "THE ROAD ENDS", "1 leg closed, for a score of 505. New record!"])
  expect player.shows(["A rebuild would cost 2 spares, and you have none.", " 0 spare"])
}
