// Leaving a road, and the question that comes first.
import ./game { Ending, tick_time }
import ./keys { escape, left, right }
import ./players { place_well }
import ./positions { after_first_leg, after_tick, travel_to }
import ./screens { question, steady_advice }
import ./sessions { Player, boards }

// Whether the player has gone where `key` leads, which is Escape or q.
fn Player.has_left_by(edit self, key: Str) -> Bool {
  if key == "q" { @session.has_quit() } else { @shows(["M E E T"]) and not @session.has_quit() }
}

test "Escape and q don't ask before leg 1 has closed, or at a site by itself" {
  var player = Player.new()
  (keys, segments) = each((left + " ", 3), (left + " ", 7), (right + " ", 3), (right + " ", 11))
  player.press(keys)
  place_well(edit player.app, segments)
  key = each(escape, "q")
  player.press(key)
  expect player.has_left_by(key)
}

test "Escape and y abandon the road" {
  var player = Player.at(:first_leg)
  player.play_to(:closed, :driving)
  player.press(escape)
  player.press("y")
  expect player.shows(["6. The Long Road"])
  player.press(" ")
  expect player.shows(["Leg 1 of 15", "4 spare"]) and player.reading("Score") == 0
}

test "y does what was asked last, and the records stand" {
  var player = Player.at(:second_leg)
  player.press(each(escape, "q"))
  player.press("n")
  expect player.ignores("y") and player.ignores("n") and not player.session.has_quit()

  (key, help) = each((escape, "y abandon"), ("q", "y abandon and quit"))
  player.press(key)
  expect player.help() == "{help}  n stay  escape stay" and not player.has_left_by(key)
  player.press("y")
  expect player.has_left_by(key)
  if key == "q" { return }
  expect player.shows(["6. The Long Road", "Best score 505. Most closed on one road: 1 leg."])
  player.press(" ")
  expect player.shows(["Leg 1 of 15", " 4 spare"]) and player.reading("Score") == 0
}

test "Escape and q ask until the road's last verdict is up, and then act at once" {
  set_time_limit(120s)
  ending = each(Ending.all)
  var player = Player.at(if ending is :closed { :second_leg } else { :last_spare })
  if ending is :closed { travel_to(edit player.app, 15) } else { expect player.shows([" 1 spare"]) }

  // The key comes on the frame before the verdict, whose tick may be overdue.
  player.approach(ending, :over)
  before = player.screen()
  key = each(escape, "q")
  player.session.advance(each(0s, tick_time))
  player.press(key)
  expect player.shows([question]) and boards(player.screen()) == boards(before)
  player.press("n")
  player.wait(tick_time)
  expect player.shows([if ending is :closed { "THE ROAD IS OPEN" } else { "THE ROAD ENDS" }])
  player.press(key)
  expect player.has_left_by(key)
}

test "a pause that came just before the last verdict doesn't skip the question" {
  var player = Player.at(:last_spare)
  player.approach(:storm, :over)
  player.session.advance(tick_time)
  player.press("p")
  player.press("q")
  expect player.shows([question]) and not player.session.has_quit()
}

test "a key that's held down never abandons the road" {
  var player = Player.at(:second_leg)
  key = each(escape, "q")
  for _ in 0..5 {
    player.press(key)
    player.wait(tick_time)
    expect player.shows(["Leg 2 of 15"]) and not player.has_left_by(key)
  }
}

test "the question stops the swing and the storm, and n goes on from there" {
  set_time_limit(120s)
  var player = Player.at(:second_leg)
  place_well(edit player.app, 2)
  player.skip_until(now => now.seconds_left() <= 62)
  expect player.shows(["Segment 2 of 6 on the left.", "Storm in 1:02"])
  before = copy player.app.game()

  player.press(escape)
  asked = player.screen()
  expect player.shows([question, "Storm in 1:02"]) and player.reading("Angle") == before.crane.angle
  player.wait(80s)
  for key in ["\r", "r", "p", "q", " ", left, right, "x"] { expect player.ignores(key) }
  expect player.screen() == asked and not player.session.has_quit()

  player.press("n")
  expect not player.shows([question]) and player.reading("Angle") == before.crane.angle
  expect player.shows(["Leg 2 of 15", "Supply 14 ", " 5 spare", "Score 505", "Storm in 1:02"])
  player.wait(tick_time)
  expect player.reading("Angle") == after_tick(before).crane.angle
  expect player.app.game().time_left() == before.time_left() - tick_time
}

test "the truck waits for an answer, and a verdict comes back" {
  var player = Player.of(after_first_leg())
  player.skip_until(now => now.joints_crossed() == 5)
  player.press("q")
  asked = player.screen()
  player.wait(2s)
  expect player.screen() == asked and player.shows([question, "████▙▖", "Truck: The middle"])
  player.press(escape)
  player.wait(275ms)  // From here on, it's seen halfway along each segment.
  for joint in 6..=9 {
    player.wait(550ms)
    expect player.shows(["Truck: Joint {joint},"])
  }

  player.wait(1s)
  player.press("q")
  expect player.shows([question, "I'm across. 9 smooth joints."]) and not player.shows(["You gain"])
  player.press("n")
  expect player.shows(["You gain 505 points and a spare."]) and not player.shows([question])
  player.press("\r")
  expect player.shows(["Leg 2 of 15"]) and not player.session.has_quit()
}

test "a pause outlasts the question, and q doesn't ask in a window that's too small" {
  var player = Player.at(:second_leg)
  player.press("p")
  player.press(escape)
  expect player.shows([question]) and not player.shows(["Paused"])
  player.press("n")
  expect player.shows(["Paused. The storm will wait."])

  player.press("q")
  small = each((60, 20), (1, 1), (0, 0))
  player.session.resize((60, 20))
  expect player.shows(["at least 76 by 22"])
  for key in ["y", "n", escape] { player.press(key) }
  player.session.resize((76, 22))
  expect player.shows([question]) and not player.session.has_quit()

  if each(false, true) { player.press("n") }
  player.session.resize(small)
  _ = player.screen()
  player.press("q")
  expect player.session.has_quit()
}

test "the question can't do the aiming, since Space waits a second after it" {
  var player = Player.at(:second_leg)
  player.skip_until(now => now.phase is :swinging and now.crane.angle.abs() > 30)
  (asks, resumes) = each((escape, "n"), ("q", escape), ("pq", "np"))
  player.press(asks)
  player.wait(2s)
  player.press(resumes)
  for _ in 0..40 {
    expect player.advice() == steady_advice and player.ignores(" ")
    player.wait(tick_time)
  }

  player.press(" ")
  expect player.reading("Supply") == 15
}
