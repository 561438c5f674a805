// What the screen says of the records: the stars, a new best score, and saves that fail.
import ./game { Ending }
import ./keys { escape, right }
import ./players { drop_segments, place_well }
import ./positions { Place, after_first_leg, find_road, place_exactly, travel_to }
import ./records { Records, no_records }
import ./samples { level_creek }
import ./screens { warning }
import ./sessions { Player, boards, smallest }

test "the verdict gives the stars, and the briefing remembers them" {
  var player = Player.new()
  expect player.screen().contains("1. Miller's Creek  ☆☆☆")
  player.press(" ")
  player.play_to(:closed, :driving)
  expect not player.screen().contains("THE TIPS")
  player.press("\r")
  expect player.screen().contains("THE TIPS MEET!  ★★★")
  player.press(escape)
  expect player.screen().contains("1. Miller's Creek  ★★★")
}

test "the stars are kept, however soon after the last segment the player leaves" {
  var player = Player.new()
  player.press(" ")
  place_well(edit player, 8)
  player.press(each(escape, "r"))
  expect player.app.best_stars(:creek) == 3
}

fn Player.close_creek_at(edit self, seconds: Int) {
  while not place_exactly(edit @app, level_creek, seconds) {
    @press(escape)
    @press(" ")
  }

  @skip_until(now => now.phase is :over)
}

test "a second road is a new record only if it beats the first, however that one was left" {
  var player = Player.of(after_first_leg())
  if each(true, false) {
    player.press(escape)
    player.press("y")
    expect player.shows(["Best score 505.", "on one road: 1 leg."])
    player.press(" ")
  } else {
    player.skip_until(now => now.phase is :over)
    player.press("\r")
    player.play_to(:short, :over)
    player.press("r")
  }

  (seconds, score) = each((40, 500), (41, 505), (42, 510))
  player.close_creek_at(seconds)
  player.press("\r")
  player.play_to(:short, :over)
  expect player.shows(["for a score of {score}."])
  expect player.shows(["New record!"]) == (score == 510)
  player.press(escape)
  expect player.shows(["Best score {max(score, 505)}."])
}

test "a road that scores nothing is no record" {
  var player = Player.at(:first_leg)
  player.play_to(:short, :over)
  expect player.shows(["0 legs closed, for a score of 0."]) and not player.shows(["New record!"])
}

test "a record that another copy sets counts for the next road, and not for this one" {
  is_before_road = each(true, false)
  var player = Player.of(find_road((edit app) => {
    if is_before_road { app.merge_records(Records { ..no_records, score: 900 }) }
    _ = place_exactly(edit app, level_creek, seconds: 41)
  }))

  player.app.merge_records(Records { ..no_records, score: 900 })
  player.skip_until(now => now.phase is :over)
  player.press("\r")
  player.play_to(:short, :over)
  expect player.shows(["New record!"]) == not is_before_road
}

test "the list has room for its warning in the smallest window" {
  var player = Player.new(smallest)
  player.press(right.repeat(each(0..6)))
  expect not player.shows([warning])
  player.app.end_sync(has_worked: false)
  expect player.shows(["╭", warning, "╰"])
}

test "every verdict warns while the last save has failed, and hides nothing for it" {
  set_time_limit(120s)
  (place, ending) = (each(Place.site, Place.first_leg), each(Ending.closed, :missed, :storm))
  var player = Player.at(place)
  if place is :first_leg and each(false, true) {
    travel_to(edit player.app, 15)
    if ending is not :closed { drop_segments(edit player.app, 5) }
  }

  player.play_to(ending, :over)
  before = player.screen()
  player.app.end_sync(has_worked: false)

  // The card's last row gives way to the warning, and comes again below it.
  after = player.screen()
  (was, now) = (before.lines(), after.lines())
  bottom = was.find_where(line => line.contains("╰")) else panic("there's no card")
  expect now[..bottom] == was[..bottom] and now[bottom + 2..] == was[bottom + 2..]
  expect now[bottom].contains(warning) and now[bottom + 1].contains("╰")
  expect boards(after) == boards(before) and after.contains("████▙▖") == before.contains("████▙▖")

  player.app.end_sync(has_worked: true)
  expect player.screen() == before
}

test "the first leg's verdict has its gains and the warning in the smallest window" {
  var player = Player.of(after_first_leg())
  player.app.end_sync(has_worked: false)
  player.skip_until(now => now.phase is :over)
  expect player.shows(["You gain 505 points and a spare.", warning])
}
