// Keys that come while the screen is behind the game: with an overdue tick, or before a verdict has
// been drawn. main.tests tries them on the real event loop.
import ./arm { Angle }
import ./game { Ending, Phase, tick_time }
import ./keys { Key, escape }
import ./players { Playable, drop_segments, place_well }
import ./positions { Place }
import ./sessions { Player, smallest }

test "on a terminal that can't keep up, the game slows down and skips nothing" {
  var player = Player.new()
  player.press(" ")
  for _ in 0..3 {
    player.session.advance(1s)
    _ = player.screen()
  }

  expect player.app.game().time == 3 * tick_time
}

test "Space fixes the angle that's on the screen, even between two ticks" {
  var player = Player.new()
  player.press(" ")
  player.skip_until(now => now.phase is :swinging)
  player.wait(each(0ms, 100ms, 500ms))
  seen = player.reading("Angle") else panic("no angle is shown")
  player.session.advance(each(0ms, tick_time - 1ms))
  player.press(" ")
  expect player.app.game().bridge.left.joints == [Angle(seen)]
  expect player.reading("Angle") == seen
}

// A terminal that has fallen behind delivers the tick that's due and then the key, with no frame
// between them.
test "Space fixes the angle that's on the screen, even if a tick is overdue" {
  var player = Player.new()
  player.press(" ")
  player.skip_until(now => now.phase is :swinging)
  player.wait(each(0ms, 100ms, 500ms))
  seen = player.reading("Angle") else panic("no angle is shown")
  time = player.app.game().time
  player.session.advance(each(tick_time, 1s))
  player.press(each(" ", "  "))
  expect player.app.game().bridge.left.joints == [Angle(seen)]
  expect player.app.game().bridge.supply == 11 and player.app.game().time == time + tick_time
}

test "Space can't fix a segment that hasn't been seen to swing, and holding it doesn't stop time" {
  var player = Player.new()
  player.press(" ")
  player.skip_until(now => now.time == game.settling_time - 2 * tick_time)
  for _ in 0..2 {
    player.session.advance(tick_time)
    player.press(" ")
  }

  expect player.app.game().phase is :swinging and player.app.game().bridge.supply == 12
}

test "Space fixes the last segment, even if the overdue tick would bring the storm" {
  var player = Player.new()
  player.press(" ")
  place_well(edit player, 7)
  player.skip_until(now => now.time_left() == tick_time)
  seen = player.reading("Angle") else panic("no angle is shown")
  expect seen.abs() <= 65 and player.screen().contains("Last segment!")
  player.session.advance(tick_time)
  player.press(" ")
  expect player.app.game().bridge.right.joints.get(3) == Angle(seen)
  expect player.app.game().ending() is none
}

test "a key that comes with an overdue tick does what it did just before, whatever the tick brings" {
  var early = Player.new()
  early.press(" ")
  (ending, next_phase) = each(
    (Ending.storm, Phase.swinging),
    (Ending.storm, Phase.over),
    (Ending.short, Phase.over),
    (Ending.missed, Phase.driving),
    (Ending.missed, Phase.over),
    (Ending.closed, Phase.over),
  )

  early.approach(ending, next_phase)
  var late = Player.of(early.app, (80, 24))

  keys = each(" ", "\r", "p", "r", escape, " p", "p ", "ppp", "\rp")
  early.press(keys)
  early.wait(tick_time)
  late.session.advance(tick_time)
  late.press(keys)
  expect late.app.mode == early.app.mode and late.app.game().bridge == early.app.game().bridge
  if early.app.mode is :playing {
    expect late.app.game().phase == early.app.game().phase
  } else {
    expect late.screen() == early.screen()
  }
}

test "Enter can't dismiss a verdict that was never drawn" {
  var player = Player.new()
  player.press(" ")
  player.approach(:closed, :over)
  expect player.screen().contains("skip the drive")
  player.session.advance(tick_time)
  player.press("\r")
  expect player.screen().contains("THE TIPS MEET!")
}

test "a key that comes with an overdue tick can't dismiss the road's last verdict" {
  var player = Player.at(:first_leg)
  drop_segments(edit player, 3)
  player.approach(each(Ending.storm, :short), :over)
  player.session.advance(tick_time)
  keys = each("r", "\r", "p")
  player.press(keys)
  if keys == "p" {
    expect player.ignores("r")
    player.press("p")
    player.wait(tick_time)
  }

  expect player.shows(["The gap still needs 8 segments."])
}

test "a verdict that came as the window shrank isn't dismissed before it's drawn" {
  var player = Player.at(each(Place.all))
  player.approach(:missed, :over)
  player.app.step()
  player.session.resize((60, 20))
  expect player.shows(["at least 76 by 22"])
  player.session.resize(smallest)
  player.press("\r")
  expect player.shows(["THE TIPS MISSED"])
  player.press("\r")
  expect not player.shows(["THE TIPS MISSED"])
}

// `rushed` gets all the keys at once, after an Enter or a tick that brings the verdict. `calm` gets
// them one at a time, and nothing brings its verdict.
fn expect_keys_to_come_first(start: Player, is_with_tick: Bool, keys: [Key]) {
  var rushed = Player.of(start.app), calm = Player.of(start.app)
  if is_with_tick { rushed.session.advance(tick_time) } else { rushed.session.send_keys("\r") }
  for key in keys {
    rushed.session.send_keys(key.typed)
    skips = key is :enter and calm.help().contains("skip the drive")
    if not skips and not calm.session.has_quit() { calm.press(key.typed) }
  }

  screen = rushed.screen()
  expect rushed.session.has_quit() == calm.session.has_quit() and rushed.app.mode == calm.app.mode
  expect rushed.app.road == calm.app.road and rushed.app.game().bridge == calm.app.game().bridge
  if calm.app.mode is not :playing { expect screen == calm.screen() }
}

test "until a verdict has been drawn, any two keys do what they would have done before it" {
  set_time_limit(120s)
  var player = Player.at(each(Place.all))
  player.approach(each(Ending.all), :over)
  is_with_tick = player.app.game().phase is not :driving or each(true, false)
  for first in Key.all {
    for second in Key.all {
      expect_keys_to_come_first(player, is_with_tick, [first, second])
    }
  }
}

test "until a verdict has been drawn, so does any longer run of keys" (
  place: Place,
  ending: Ending,
  is_with_tick: Bool,
  keys: [Key; 8],
) {
  set_time_limit(120s)
  var player = Player.at(place)
  player.approach(ending, :over)
  expect_keys_to_come_first(player, is_with_tick, keys)
}
