// What the whole screen shows at a site, in a window of any size. The view_ files beside this one
// each test another topic, with the Player of sessions.tests.
import ./game { Ending }
import ./keys { left, right }
import ./players { Playable, drop_segments, place_well, wait_for_angle }
import ./screens { cells_of }
import ./sessions { Player, smallest }
import ./site { Site }
import ./truck
import ./samples

test "the header counts the supply and the time, and a dropped segment is announced" {
  var player = Player.new()
  player.press(" ")
  expect player.screen().contains("Supply 12 ■■■■■■■■□□□□ 4 spare")
  expect player.screen().contains("Storm in 1:15")
  drop_segments(edit player, 1)
  expect player.screen().contains("Supply 11 ■■■■■■■■□□□ 3 spare")
  expect player.screen().contains("in the river")
}

test "the whole screen shows the tolerances of the site that was chosen" {
  var player = Player.new(smallest)
  player.press(left + left + " ")
  expect player.screen().contains("tolerance ±60") and player.screen().contains("tolerance ±10")
}

test "only the first two sites mark the best angle" {
  var player = Player.new()
  offset = each(0..5)
  player.press(right.repeat(offset) + " ")
  player.skip_until(now => now.phase is :swinging)
  expect player.screen().contains("▼") == (offset < 2)
}

test "the picture shows the segment rocking, and the forecast with it" {
  var player = Player.new(), pictures = Set<Text>()
  player.press(" ")
  for angle in [-40, 0, 40] {
    wait_for_angle(edit player, angle)
    picture = player.screen().lines()[1..19].join("\n")
    expect picture.contains("▄█▄") and picture.contains("⠉⠉")
    pictures.add(picture.replace("~", " "))
  }

  expect pictures.size == 3
}

test "the last segment closes the bridge exactly when the gaps shown are within the tolerance shown" {
  var player = Player.new(), outcomes = Set<Bool>()
  player.press(" ")
  place_well(edit player, 7)
  player.skip_until(now => now.phase is :swinging)
  expect player.screen().contains("tolerance ±150") and player.screen().contains("tolerance ±20")
  for _ in 0..210 {
    looks_closed = player.reading("Height gap") is some(height)
      and player.reading("Slope gap") is some(slope)
      and height.abs() <= 150
      and slope.abs() <= 20
    var pressed = copy player.app
    pressed.let_go()
    expect (pressed.game().bridge.status() is :closed) == looks_closed
    outcomes.add(looks_closed)
    player.wait(tick_time)
  }

  expect outcomes.size == 2
}

test "the storm's clock is red from 0:15, and Enter on its verdict tries again" {
  var player = Player.new()
  player.press(left + left + " ")
  for seconds in reverse 0..=55 {
    player.skip_until(now => now.seconds_left() == seconds)
    header = cells_of(player.frame())[0]
    end = header.find_last_where(cell => cell.glyph != ' ') else panic("there's no header")
    expect player.shows(["Storm in 0:{seconds.zero_pad(2)}"])
    expect header[end].has_ink(if seconds >= 16 { color.plain } else { color.bad })
  }

  expect player.help() == "enter try again  r restart  escape sites  q quit"
  player.press("\r")
  expect player.shows(["Thunder Gorge", "Supply 15 ", "Storm in 0:55"])
}

test "the truck calls out each joint, and leaves every reading on the screen" {
  var player = Player.new(smallest)
  player.press(right.repeat(each(0, 3, 4)) + " ")
  player.play_to(each(Ending.closed, :missed), :driving)
  middle = player.app.game().bridge.left.size()
  bumps = truck.readings(player.app.game().bridge)
  for joint in 0..bumps.size {
    player.skip_until(now => now.joints_crossed() == joint + 1)
    place = if joint == middle { "The middle" } else { "Joint {joint + 1}" }
    expect player.screen().contains("Truck: {place}, {bumps[joint].severity()}")
  }

  player.skip_until(now => now.phase is :over)
  screen = player.screen()
  lines = screen.lines()
  var expected = bumps.map(bump => instruments.signed(bump.kink))
  expect lines[min_rows - 3].words().first() == expected[middle][..]
  expected[middle] = "│"
  expect lines[min_rows - 4].words().list() == ["mm/m"] + expected.map(word => word[..])
}

test "the picture shows the driver's cry at each joint, and the log counts them" {
  var player = Player.new()
  player.press(" ")
  player.play_to(:missed, :driving)
  expect player.app.game().bridge == samples.built(:creek, [0; 8])
  for joint, cry in ["CRASH!!", "THUD!", "bump!", "", "CRASH!!", "", "bump!", "THUD!", "CRASH!!"] {
    player.skip_until(now => now.joints_crossed() == joint + 1)
    picture = player.screen().lines()[1..19].join("\n")
    for word in ["tick", "bump!", "THUD!", "CRASH!!"] {
      expect picture.contains(word) == (word == cry)
    }
  }

  player.skip_until(now => now.phase is :over)
  screen = player.screen()
  expect screen.lines()[19].ends_with("2 smooth joints, 2 bumps, 2 jolts, 3 slams.")
  expect screen.lines()[22].ends_with("░ 0%")
}

test "a miss says how far off the tips were" {
  var player = Player.new()
  player.press(" ")
  player.play_to(:missed, :driving)
  player.press("\r")
  expect player.screen().contains("THE TIPS MISSED")
  expect player.screen().contains("Height off by 0 mm (±150), slope by 120 mm/m (±20)")
}

test "an unfinished bridge says what stopped it" {
  drops = each(0, 5)
  var player = Player.new()
  player.press(" ")
  drop_segments(edit player, drops)
  player.skip_until(now => now.phase is :over)
  expect player.screen().contains(if drops == 0 { "THE STORM IS HERE" } else { "TOO FEW SEGMENTS" })
  expect player.screen().contains("still needs 8 segments")
}

test "the game waits while the window is too small" {
  var player = Player.new()
  player.press(" ")
  player.session.resize((60, 24))
  expect player.screen().contains("at least 76 by 22")
  player.wait(1s)
  expect player.app.game().time == 0s
  player.press("q")
  expect player.session.has_quit()
}

test "a window that's too small takes no presses, and the game goes on when it grows" {
  var player = Player.new()
  player.press(" ")
  player.skip_until(now => now.phase is :swinging)
  before = copy player.app.game()
  player.session.resize(each((min_columns - 1, min_rows), (min_columns, min_rows - 1)))
  _ = player.screen()
  player.press(" ")
  player.wait(100ms)
  player.session.resize(smallest)
  _ = player.screen()
  player.wait(100ms)
  expect player.app.game().bridge == before.bridge and player.app.game().time == before.time + 100ms
}

test "a terminal with few colors gets no hills to mistake for the bridge" {
  var player = Player.new()
  player.press(" ")
  expect player.screen().lines()[12..17].any(line => line.contains("▃"))
  player.support = each(:ansi16, :no_color)
  expect not player.screen().lines()[12..17].any(line => line.contains("▃"))
}

test "the truck parks within sight in any window" {
  var player = Player.new(each((76, 22), (80, 24), (200, 55)))
  player.press(" ")
  player.play_to(:closed, :driving)
  player.press("\r")
  expect player.screen().contains("████▙▖")
}

// Each step waits, and then presses a key. Most presses are Space, so that bridges get finished.
test "any play can be drawn in a window of any size" (
  site: Site,
  columns: u8,
  rows: u8,
  steps: [(u8, u8); 24],
) {
  set_time_limit(120s)
  var player = Player.new()
  player.press(right.repeat(Int(site)) + " ")
  player.session.resize((60 + Int(columns) % 70, 16 + Int(rows) % 24))
  for (wait, choice) in steps {
    for _ in 0..50 + Int(wait) % 60 { player.app.step() }
    events = player.session.active_events()
    if choice < 250 {
      player.session.send_keys(" ")
    } else {
      player.session.send_event(events[choice % events.size])
    }

    screen = player.screen()
    expect screen.contains("Storm in") or screen.contains("Make the window")
  }
}
