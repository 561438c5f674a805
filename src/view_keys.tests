// What each key does at a site and in the list, and the help that says so.
import ./arm { Angle }
import ./bridge { Bridge }
import ./game { Ending, Phase }
import ./keys { escape, left, right }
import ./players { place_near, place_well }
import ./screens { question, steady_advice }
import ./sessions { Player, smallest }

test "the arrows choose a site, and Space starts its clock" {
  var player = Player.new()
  player.press(right)
  player.wait(1s)
  expect player.screen().contains("Otter Falls") and player.app.game().time == 0s
  player.press(" ")
  player.wait(1s)
  expect player.app.game().time == 1s
}

test "Left goes to the previous site" {
  var player = Player.new()
  player.press(left + left)
  expect player.screen().contains("5. Thunder Gorge")
}

test "the list gives each site's hint and supply, and Enter starts one too" {
  var player = Player.new()
  expect player.shows([
    "Press when the yellow needle reaches the surveyor's ▼.",
    "8 segments across, 4 to spare",
  ])

  player.press(right + right)
  expect player.shows([
    "No surveyor's mark here. Keep both gaps small.",
    "10 segments across, 3 to spare",
  ])

  expect player.help() == "space start  left previous site  right next site  q quit"
  player.press("\r")
  expect player.app.mode is :playing
  expect player.shows(["Rubber Canyon", "Supply 13 ", "Storm in 1:00"])
}

test "p pauses and resumes, r starts again, and Escape goes back to the sites" {
  var player = Player.new()
  player.press(" ")
  place_near(edit player, [30])
  player.press("p")
  paused_at = player.app.game().time
  player.wait(100ms)
  player.press("p")
  player.wait(100ms)
  expect player.app.game().time == paused_at + 100ms
  player.press("r")
  expect player.app.game().bridge.left.size() == 0 and player.app.mode is :playing
  player.press(escape)
  expect player.app.mode is :choosing
}

test "a site by itself restarts with nothing let go" {
  var player = Player.watching(30)
  if each(false, true) { player.press("p") }
  expect player.help().contains("r restart")
  player.press("r")
  expect player.app.game().time == 0s and player.app.mode is :playing
}

test "Space can't skip the report, and Enter moves on only from a bridge that closed" {
  ending = each(Ending.closed, :missed)
  var player = Player.new()
  player.press(" ")
  player.play_to(ending, :driving)
  player.press("  \r  ")
  expect player.app.game().phase is :over
  player.press("\r")
  expect player.app.site() == if ending is :closed { :falls } else { :creek }
  expect player.app.game().bridge.left.size() == 0
}

// The claims on App cover an attempt until `begin` starts another. This checks which keys may
// lead to that, and that no key but Space lets a segment go.
test "only the keys that say so end an attempt or change its bridge" {
  var player = Player.new()
  player.press(" ")
  place_near(edit player, [32])
  phase = each(Phase.all)
  player.play_to(if phase is :driving | :over { :missed } else { :storm }, phase)
  if each(false, true) { player.press("p") }

  (before, was_paused) = (copy player.app.game(), player.app.mode is :paused)
  key = each(" ", "\r", "p", "r", escape, left, right, "x")
  player.press(key)
  after = player.app.game().bridge
  if key == "r" or key == escape or (key == "\r" and phase is :over) {
    expect after == Bridge.new(:creek)
  } else if key == " " and phase is :swinging and not was_paused {
    expect after.left == before.bridge.left and after.right.joints == [Angle(before.crane.angle)]
  } else {
    expect after == before.bridge
  }
}

test "the last row lists just the keys that do something" {
  var player = Player.new()
  player.press(" ")
  others = "r restart  escape sites  q quit"
  expect player.screen().lines().last() == " space fix the segment  p pause  {others}"
  ending = each(Ending.closed, :missed)
  player.play_to(ending, :driving)
  expect player.screen().lines().last() == " enter skip the drive  {others}"
  player.press("p\r")
  expect player.screen().lines().last()
    == " enter {if ending is :closed { "next site" } else { "try again" }}  {others}"
}

test "the letters work with Caps Lock on, and the help keeps the small ones" {
  var player = Player.at(:second_leg)
  player.skip_until(now => now.phase is :swinging)
  player.press("P")
  expect player.shows(["Paused"]) and player.help() == "p resume  escape sites  q quit"
  player.press("P")
  expect player.advice() == steady_advice
  player.press("Q")
  expect player.shows([question]) and player.help() == "y abandon and quit  n stay  escape stay"
  player.press("N")
  player.wait(1s)
  place_near(edit player, [0])
  player.press("R")
  expect player.shows(["Supply 14 ", " 3 spare"])

  if each(true, false) {
    player.press("Q")
    player.press("Y")
  } else {
    player.session.resize((60, 20))
    expect player.shows(["press q to quit"])
    player.press("Q")
  }

  expect player.session.has_quit()
}

test "on every screen, each capital does just what its small letter does" {
  set_time_limit(120s)
  (ending, phase, keys, is_too_small) = each(
    (Ending.storm, Phase.swinging, "", false),
    (Ending.storm, Phase.swinging, "", true),
    (Ending.storm, Phase.swinging, "p", false),
    (Ending.storm, Phase.swinging, "q", false),
    (Ending.storm, Phase.swinging, escape + "y", false),  // That leads to the list.
    (Ending.storm, Phase.over, "", false),
    (Ending.missed, Phase.driving, "", false),
    (Ending.short, Phase.over, "", false),  // That's the road's last verdict.
  )

  var start = Player.at(:second_leg)
  place_well(edit start, 1)
  start.play_to(ending, phase)
  for key in keys.chars { start.press("{key}") }
  for letter in "abcdefghijklmnopqrstuvwxyz".chars {
    outcomes = [letter, letter.upper_ascii()].map(key => {
      var player = Player.of(start.app, if is_too_small { (60, 20) } else { smallest })
      player.press("{key}")
      (player.session.has_quit(), player.screen())
    })

    expect outcomes[0] == outcomes[1]
  }
}
