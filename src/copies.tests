// Whole copies of the game share a simulated machine, and are played by what their screens show.
import server/scenarios {
  HostProcess, becomes_true, main_host, read_file, run_command, set_disk_fault, start_command, wait,
  write_file,
}
import extra/tui
import ./arm { Angle }
import ./bridge { Bridge }
import ./keys { escape, left, right }
import ./main
import ./records_paths { records_folder, records_path, state_home }
import ./screens { farewell, number_after, question, warning }
import ./site { Site }
import ./survey

fn on_machine(story: fn()) {
  run_as_written()
  scenarios.run(main.main, autostart: false, settings: ["XDG_STATE_HOME={state_home}"], story)
}

// `seen` counts the bytes of output that `pane` has been given.
type Window { process: HostProcess, pane: tui.Pane, seen: Size = 0 }

fn Window.open() -> Window {
  var window = Window {
    process: start_command("", has_terminal: true),
    pane: tui.Pane.new(80, 24, 0),
  }

  window.press("", "M E E T")
  window
}

fn Window.screen(edit self) -> Text {
  output = @process.terminal_output()
  _ = @pane.push(output.bytes[@seen..])
  @seen = output.size
  @pane.frame(0).text()
}

fn Window.press(edit self, keys: Str, expected: Str) {
  @process.type_text(keys)
  expect becomes_true(5s, () => @screen().contains(expected))
}

// Closes the bridge by the angles on the screen. Its first joints zigzag by `wobble`, which spills
// the coffee and leaves the tips where they were. It aims within 1 mm/m, so that the wobble decides
// the stars.
fn Window.build(edit self, site: Site, wobble: Int = 0) {
  var mirror = Bridge.new(site)
  for index in 0..site.span {
    target = if wobble > 0 and index < 6 {
      survey.drawn_angle(mirror) + wobble * [1, -2, 1][index / 2]
    } else {
      survey.best_angle(mirror)
    }

    loop {
      screen = @screen()
      expect not screen.contains("THE STORM")
      is_swinging = screen.contains("Aim high: this") or screen.contains("Last segment!")
      if is_swinging
          and number_after(screen, "Angle") is some(angle)
          and (angle - target).abs() <= 1 {
        break
      }

      wait(25ms)
    }

    @press(" ", "Fixed.")
    mirror.fix(Angle(number_after(@screen(), "Angle") else panic("no angle is shown")))
  }

  expect mirror.status() is :closed
}

fn has_records_folder() -> Bool {
  main_host().edit_disk(disk => disk.is_folder(records_folder))
}

test "--help prints the usage, an operand is refused, and only a game makes the folder"
    with scenarios {
  on_machine(() => {
    help = run_command("--help")
    expect help.exit_code == 0 and help.stdout.starts_with("usage: meet-in-the-middle")
    refusal = run_command("x")
    expect refusal.exit_code == 2 and refusal.stdout.is_empty()
    expect refusal.stderr == "meet-in-the-middle: it doesn't take any operands (see --help)\n"
    expect not has_records_folder()
    _ = Window.open()
    expect has_records_folder()
  })
}

test "a road's records outlive a kill, and each is raised by itself" with scenarios {
  set_time_limit(120s)
  on_machine(() => {
    var first = Window.open()
    first.press(left + " ", "fix the segment")
    first.build(:creek)
    score = number_after(first.screen(), "Score") else panic("no score is shown")
    if each(true, false) { first.press("", "Truck:") }
    first.process.signal(:kill)

    var second = Window.open()
    expect second.screen().contains("1. Miller's Creek  ☆☆☆")
    second.press(left, "Best score {score}. Most closed on one road: 1 leg.")
    second.press(" ", "fix the segment")
    expect second.screen().contains("Leg 1 of 15") and number_after(second.screen(), "Score") == 0

    // Two slow and bumpy legs score less.
    wait(35s)
    second.build(:creek, wobble: 13)
    second.press("", "Truck:")
    second.press("\r", "THE TIPS MEET!")
    second.press("\r", "Leg 2 of 15")
    wait(25s)
    second.build(:falls, wobble: 8)
    expect number_after(second.screen(), "Score") is some(lower) and lower < score
    second.press("q", question)
    second.process.type_text("y")
    expect second.process.wait_for_exit(1s) == 0

    var third = Window.open()
    third.press(left, "Best score {score}. Most closed on one road: 2 legs.")
  })
}

test "two copies keep the better of each record" with scenarios {
  set_time_limit(120s)
  on_machine(() => {
    var first = Window.open(), second = Window.open()
    first.press(" ", "fix the segment")
    first.build(:creek)
    first.press("", "Truck:")
    first.press("\r", "THE TIPS MEET!  ★★★")

    second.press(" ", "fix the segment")
    second.build(:creek, wobble: 13)
    second.press("", "Truck:")
    second.press("\r", "THE TIPS MEET!  ★☆☆")
    second.press("\r ", "fix the segment")
    second.build(:falls, wobble: 8)

    var third = Window.open()
    expect third.screen().contains("1. Miller's Creek  ★★★")
    third.press(right, "2. Otter Falls  ★★☆")
    first.press("\r", "2. Otter Falls  ★★☆")
    expect not first.screen().contains(warning)
  })
}

test "a road has to beat what another copy saved before it began" with scenarios {
  set_time_limit(120s)
  on_machine(() => {
    var window = Window.open()
    write_file(records_path, `{"stars":[0,0,0,0,0],"score":9000,"legs":15}`)
    window.press(left + " ", "fix the segment")
    window.build(:creek)
    window.press("", "Truck:")
    window.press("\r", "THE TIPS MEET!")
    window.press("\r", "Leg 2 of 15")
    for spares in [3, 1] {
      window.press("", "Aim high: this")
      window.press(" r", "{spares} spare")
    }

    wait(70s)
    window.press("", "THE ROAD ENDS")
    expect not window.screen().contains("New record!")
  })
}

test "a damaged file is left as it is, and the game keeps its own records" with scenarios {
  set_time_limit(120s)
  on_machine(() => {
    is_damaged_at_start = each(true, false)
    if is_damaged_at_start { write_file(records_path, "not records") }
    var window = Window.open()
    expect window.screen().contains("☆☆☆")
      and window.screen().contains(warning) == is_damaged_at_start
    write_file(records_path, "not records")
    window.press(" ", "fix the segment")
    window.build(:creek)
    window.press(escape, "1. Miller's Creek  ★★★")
    expect window.screen().contains(warning)
    window.process.type_text("q")
    expect window.process.wait_for_exit(1s) == 0 and read_file(records_path) == "not records"
  })
}

test "a save that failed is made once the disk has room" with scenarios {
  set_time_limit(120s)
  on_machine(() => {
    var window = Window.open()
    before = read_file(records_path)
    set_disk_fault(:full)
    window.press(" ", "fix the segment")
    window.build(:creek)
    window.press(escape, warning)
    expect read_file(records_path) == before

    set_disk_fault(:ok)
    if each(true, false) {
      window.press(" ", "fix the segment")
      window.press(escape, "M E E T")
      expect not window.screen().contains(warning)
    } else {
      window.process.type_text("q")
      expect window.process.wait_for_exit(1s) == 0
    }

    var next = Window.open()
    expect next.screen().contains("1. Miller's Creek  ★★★")
  })
}

test "Ctrl-C and a signal never ask, and don't wait for an answer" with scenarios {
  set_time_limit(120s)
  on_machine(() => {
    var window = Window.open()
    window.press(left + " ", "fix the segment")
    window.build(:creek)
    if each(false, true) { window.press(escape, question) }

    is_signal = each(false, true)
    if is_signal { window.process.signal(:term) } else { window.process.type_text("\x03") }
    expect window.process.wait_for_exit(1s) == if is_signal { 143 } else { 130 }
  })
}

test "the game speaks up even if a signal comes during its last try at saving" with scenarios {
  set_time_limit(120s)
  on_machine(() => {
    write_file(records_path, "not records")
    var window = Window.open()
    window.press(" ", "fix the segment")
    window.build(:creek)
    set_disk_fault(:stalled(records_path))
    window.process.type_text("q")
    wait(100ms)
    window.process.signal(:int)
    wait(100ms)
    set_disk_fault(:ok)
    expect window.process.wait_for_exit(5s) == 130
    expect window.process.stderr().contains(farewell)
  })
}
