// These tests run the real main on a fake terminal. Time is simulated, so waiting takes no time.
import file_details
import sim
import sockets { FakeSignals }
import system { FakeDisk, FakeEnv, FakeLog, FakeStdin, FakeStdout }
import tasks
import unix { FakeTerminal }
import extra/tui
import ./game { tick_time }
import ./keys { escape, left }
import ./players { Playable, place_straight, place_well, wait_for_best_angle, wait_until }
import ./positions { app_at, build_toward }
import ./records_paths { records_folder, records_path, state_home }
import ./screens { farewell, number_after, question, warning }

with Env = FakeEnv.new(),
  Fs, Disk, FileInfo, FileControl = FakeDisk.new(),
  Log = FakeLog.new(),
  Signals = FakeSignals.new(),
  Stdin = FakeStdin { input: [], stays_open: true },
  Stdout, Console = FakeStdout.new(),
  Terminal = FakeTerminal.new()

// What the terminal showed just before the program left its full screen.
fn last_screen() -> Text {
  var pane = tui.Pane.new(80, 24, 0)
  _ = pane.push(Stdout.out.cut_bytes("\x1b[?1049l").0)
  pane.frame(0).text()
}

test "q quits, and the terminal is put back" {
  // If the q were lost, the program would rightly keep running.
  run_as_written()
  Stdin.after(1s, " ")
  Stdin.after(2s, "q")
  expect main() == 0 and Terminal.mode is :normal
  expect last_screen().contains("fix the segment")
}

test "a q that's typed before the first frame quits" {
  run_as_written()
  Stdin.after(0s, "q")
  expect main() == 0
}

test "Ctrl-C isn't a success" {
  run_as_written()
  Stdin.after(1s, "\x03")
  expect main() == 130
}

test "the terminal is put back after SIGTERM" {
  run_as_written()  // If the signal were lost, the program would rightly keep running.
  Signals.after(1s, :term)
  _ = main()
  expect Terminal.mode is :normal and Signals.exit_signal == :term
}

test "it says so if there's no terminal" {
  Terminal.attached = false
  expect main() == 1 and Log.lines.any(line => line.contains("can't use the terminal"))
}

// This checks that the real event loop gives such a key and its tick the same time, which
// `Playback.seen` relies on.
test "a press that comes together with a tick fixes the angle that was drawn last" {
  run_as_written()
  Stdin.after(1s, " ")
  Stdin.after(1s + each(1300ms, 1310ms), " ")
  Stdin.after(3s, "q")
  expect main() == 0 and last_screen().contains("Fixed.")

  var pane = tui.Pane.new(80, 24, 0)
  _ = pane.push(Stdout.out.cut_bytes("Fixed.").0)
  seen = number_after(pane.frame(0).text(), "Angle") else panic("no angle was drawn")
  expect number_after(last_screen(), "Angle") == seen
}

// A terminal that shows the first frame that's sent after `from`, and then takes nothing more
// before `until`, as over a connection that has stalled.
type Stall { from: MonotonicTime, until: MonotonicTime }

fn Stall.new(after: Duration, length: Duration) -> Stall {
  from = Clock.monotonic() + after
  Stall { from, until: from + length }
}

Stall is Stdout {
  forward write, flush

  fn write_unbuffered(self, data: [u8], more_ms: Int) -> Stdout.write_unbuffered {
    written = Stdout.write_unbuffered(data, more_ms)
    now = Clock.monotonic()
    if @from <= now < @until { _ = tasks.sleep(@until - now) }
    written
  }
}

// The screen freezes when the first segment has swung 11 mm/m up or down.
test "a press during a stall fixes the angle at which the screen froze" {
  run_as_written()
  Stdin.after(1s, " ")
  Stdin.after(3s, " p")
  Stdin.after(5s, "q")
  with Stdout = Stall.new(2210ms, 2s) { expect main() == 0 }
  expect last_screen().contains("Fixed.")
  expect number_after(last_screen(), "Angle") is some(angle) and angle.abs() == 11
}

// The first segment starts to swing at 2.1 s. The pause keeps the result on the screen.
test "whenever the terminal stalls, and whenever Space comes, it does what the screen showed" {
  run_as_written()
  stalls_at = each(1900ms, 2090ms, 2110ms, 2500ms)
  pressed_at = stalls_at + each(0ms, 40ms, 300ms, 700ms, 1520ms)
  Stdin.after(1s, " ")
  Stdin.after(pressed_at, " p")
  Stdin.after(5s, "q")
  stall = Stall.new(stalls_at, each(30ms, 600ms, 1500ms))
  (exit_code, seen) =
    tasks.all(() => with Stdout = stall { main() }, () => screen_after(pressed_at))

  was_swinging = seen.contains("Segment 1 of 4")
  expect exit_code == 0 and last_screen().contains("Paused")
  expect number_after(last_screen(), "Supply") == if was_swinging { 11 } else { 12 }
  expect number_after(last_screen(), "Angle") == number_after(seen, "Angle")
}

fn screen_after(time: Duration) -> Text {
  _ = tasks.sleep(time)
  last_screen()
}

// So early at the first site, the crane moves by at most 3 mm/m in a tick.
test "however long the terminal stalls, the swing goes on from where it stopped" {
  run_as_written()
  Stdin.after(1s, " ")
  Stdin.after(5s, "q")
  with Stdout = Stall.new(2210ms, each(30ms, 400ms, 600ms, 1500ms)) { expect main() == 0 }

  var pane = tui.Pane.new(80, 24, 0), angles = List<Int>()
  for call in Stdout.write_unbuffered.calls {
    _ = pane.push(call.args.data)
    if number_after(pane.frame(0).text(), "Angle") is some(angle) { angles.push(angle) }
  }

  expect angles.size > 30
  for i in 1..angles.size { expect (angles[i] - angles[i - 1]).abs() <= 3 }
}

// The game is resumed at 4 s, so without a stall the second ends at 5 s.
test "after a resume, Space lets go exactly when the screen has stopped saying Steady" {
  run_as_written()
  sim.set_max_delay(0ms)  // The second is timed to the millisecond here.
  (stall_length, pressed_at, lets_go) = each(
    (0s, 4010ms, false),
    (0s, 4990ms, false),
    (0s, 5000ms, false),
    (0s, 5001ms, true),
    (1s, 5200ms, false),
    (1s, 5900ms, false),
    (1s, 6200ms, true),
  )

  Stdin.after(1s, " ")
  Stdin.after(3510ms, "p")
  Stdin.after(4s, "p")
  Stdin.after(pressed_at, " p")
  Stdin.after(7s, "q")
  stall = Stall.new(4510ms, stall_length)
  (exit_code, seen) =
    tasks.all(() => with Stdout = stall { main() }, () => screen_after(pressed_at))

  expect exit_code == 0 and seen.contains("Steady...") == not lets_go
  expect number_after(last_screen(), "Supply") == if lets_go { 11 } else { 12 }
  if lets_go {
    expect number_after(last_screen(), "Angle") == number_after(seen, "Angle")
  }
}

test "a suspend or a stall starts no wait for Space" {
  run_as_written()
  is_suspended = each(true, false)
  Stdin.after(1s, " ")
  if is_suspended { Stdin.after(2210ms, "\x1a") }
  Stdin.after(3010ms, " p")
  Stdin.after(4s, "q")
  with Stdout = Stall.new(2210ms, if is_suspended { 0s } else { 600ms }) { expect main() == 0 }

  // A suspend leaves the full screen too, so this looks at all of the output.
  expect Stdout.out.contains("Fixed.") and not Stdout.out.contains("Steady")
}

test "with no home folder, the list says that records aren't being saved" {
  run_as_written()
  Stdin.after(1s, "q")
  expect main() == 0 and last_screen().contains(warning)
}

const blank_records = `{"stars":[0,0,0,0,0],"score":0,"legs":0}`

fn set_records_file(contents: Str) {
  Env.vars["XDG_STATE_HOME"] = state_home
  io.make_folders(records_folder)
  io.save(records_path, contents)
}

// A Space before the next tick closes Miller's Creek, by itself or as leg 1.
fn App.about_to_close(is_on_road: Bool) -> App {
  var app = app_at(if is_on_road { :first_leg } else { :site })
  place_well(edit app, 7)
  wait_for_best_angle(edit app)
  app
}

test "a record that's saved ends the game quietly" {
  run_as_written()
  set_records_file(blank_records)
  Stdin.after(0s, " ")
  Stdin.after(1s, "q")
  expect play(App.about_to_close(is_on_road: false)) == 0 and Log.lines.is_empty()
  expect records_file.load().stars == [3, 0, 0, 0, 0]
}

test "the list warns from the start if the file is there and the disk is full" {
  run_as_written()
  set_records_file(blank_records)
  is_full = each(true, false)
  if is_full { Fs.max_file_size = 0 }
  Stdin.after(1s, "q")
  (exit_code, seen) = tasks.all(() => main(), () => screen_after(100ms))
  expect seen.contains("M E E T") and seen.contains(warning) == is_full
  expect exit_code == 0 and Log.lines.is_empty()
  expect io.read_text(records_path) == blank_records
  expect io.list_names(records_folder) == ["records.json"]
}

test "if the disk fills during play, the verdict warns, and so does quitting unless room is made" {
  run_as_written()
  sim.set_max_delay(0ms)  // The first save has to be over before the disk fills.
  set_records_file(blank_records)
  is_room_made = each(false, true)
  Stdin.after(10ms, " ")
  Stdin.after(2s, "\r")
  Stdin.after(4s, "q")
  Stdin.after(5s, "y")
  (exit_code, seen) = tasks.all(
    () => play(App.about_to_close(is_on_road: true)),
    () => {
      _ = tasks.sleep(5ms)
      Fs.max_file_size = 0
      verdict = screen_after(3s)
      if is_room_made { Fs.max_file_size = 1000 }
      verdict
    },
  )

  expect exit_code == 0 and seen.contains("points and a spare.") and seen.contains(warning)
  if is_room_made {
    saved = records_file.load()
    expect Log.lines.is_empty() and saved.score == number_after(seen, "Score") and saved.legs == 1
  } else {
    expect Log.lines == [farewell] and io.read_text(records_path) == blank_records
  }
}

test "Ctrl-C during the drive says that a damaged file didn't get the new stars" {
  run_as_written()
  set_records_file("\{")
  Stdin.after(0s, " ")
  Stdin.after(2s, "\x03")
  expect play(App.about_to_close(is_on_road: false)) == 130 and last_screen().contains("Truck:")
  expect Log.lines == [farewell] and io.read_text(records_path) == "\{"
}

test "a record that another copy has matched isn't lost, even if this one can't save" {
  run_as_written()
  set_records_file("\{")
  (stars, is_lost) = each((2, true), (3, false))
  Stdin.after(0s, " ")
  Stdin.after(2s, "q")
  _ = tasks.all(
    () => play(App.about_to_close(is_on_road: false)),
    () => {
      _ = tasks.sleep(1s)
      io.save(records_path, "\{\"stars\":[{stars},0,0,0,0],\"score\":505,\"legs\":1}")
      Fs.free_bytes = 0
    },
  )

  expect Log.lines == if is_lost { [farewell] } else { [] }
}

// Going to the list, starting a road and ending each wait 2 s for the other copy.
test "SIGTERM leaves time to speak up, however many saves are waiting for their turn" {
  run_as_written()
  set_records_file(blank_records)

  // `io.update` takes its turn by locking these bytes of this file.
  folder: Path = records_folder
  turn = io.open_to_write("{folder}/.records.json.9847ccc8ff8d5b87.saving~")
  expect Disk.lock(turn.handle, 1 << 62, 2, :exclusive) is :done
  Stdin.after(0s, " ")
  Stdin.after(15s, "\r{left}{left}\r")
  Signals.after(15100ms, :term)
  _ = play(App.about_to_close(is_on_road: false))
  expect Log.lines.last() == farewell and io.read_text(records_path) == blank_records
  turn.close()
}

type Trouble = full_disk | damaged_file | read_only_file
type WayOut = q | ctrl_c | sigterm

// The closing press is at 10 ms, the verdict is up at 3 s, and the game ends at 4 s. The trouble
// lasts from `from` to `until`, each of which comes before, between or after those.
test "however saving fails and the game ends, it speaks up exactly if a new record was lost" {
  run_as_written()
  set_time_limit(120s)
  sim.set_max_delay(0ms)  // The first save has to be over before the trouble starts or ends.
  set_records_file(`{"stars":[1,2,0,0,0],"score":0,"legs":0}`)
  (is_on_road, closes) = each((false, true), (true, true), (true, false))
  trouble = each(Trouble.all)
  (from, until) = each((0s, 5ms), (0s, 5s), (5ms, 3500ms), (5ms, 5s), (1s, 5s))
  if closes {
    Stdin.after(10ms, " ")
    Stdin.after(1200ms, "\r")
  }

  way_out = each(WayOut.all)
  match way_out {
    :q => Stdin.after(4s, "qy")
    :ctrl_c => Stdin.after(4s, "\x03")
    :sigterm => Signals.after(4s, :term)
  }

  (_, exit_code, seen) = tasks.all(
    () => cause(trouble, from, until),
    () => play(App.about_to_close(is_on_road)),
    () => screen_after(3s),
  )

  saved = records_file.load()
  is_kept = if is_on_road { saved.legs == 1 } else { saved.stars[0] == 3 }
  expect is_kept == (closes and (from > 10ms or until < 4s))
  expect Log.lines == if closes and not is_kept { [farewell] } else { [] }
  expect seen.contains(warning) == (closes and from < 10ms < until)
  expect Terminal.mode is :normal and (exit_code == 0) == (way_out is :q)
  expect (Signals.exit_signal == :term) == (way_out is :sigterm)
}

fn cause(trouble: Trouble, from: Duration, until: Duration) {
  if from > 0s { _ = tasks.sleep(from) }
  contents = io.read(records_path)
  match trouble {
    :full_disk => Fs.free_bytes = 0
    :damaged_file => io.save(records_path, "\{")
    :read_only_file => file_details.chmod(records_path, 0o444)
  }

  _ = tasks.sleep(until - from)
  match trouble {
    :full_disk => Fs.free_bytes = 1000
    :damaged_file => io.save(records_path, contents)
    :read_only_file => file_details.chmod(records_path, 0o644)
  }
}

// The truck is setting out over leg 2, whose tips have missed with 1 spare in hand.
fn App.on_last_drive() -> App {
  var app = app_at(:last_spare)
  build_toward(edit app, :missed)
  wait_until(edit app, now => now.phase is :driving)
  app
}

test "two presses of Enter on a frozen screen leave the road's last verdict up" {
  run_as_written()
  Stdin.after(2500ms, "\r")
  Stdin.after(3s, "\r")
  Stdin.after(6s, "\x03")
  with Stdout = Stall.new(500ms, 3s) { expect play(App.on_last_drive()) == 130 }
  expect last_screen().contains("THE ROAD ENDS") and last_screen().contains("1 leg closed, for")
  expect last_screen().contains("I'm across")
}

test "Enter and q on a frozen screen ask, and the road still comes to its verdict" {
  run_as_written()
  Stdin.after(2500ms, "\r")
  Stdin.after(3s, "q")
  Stdin.after(5s, "n")
  Stdin.after(15s, "\x03")
  stall = Stall.new(500ms, 3s)
  (exit_code, seen) =
    tasks.all(() => with Stdout = stall { play(App.on_last_drive()) }, () => screen_after(4s))

  expect exit_code == 130 and seen.contains(question)
  expect last_screen().contains("THE ROAD ENDS")
}

test "Enter goes on as soon as the verdict has been drawn, and a held one doesn't stop there" {
  run_as_written()
  sim.set_max_delay(0ms)
  Stdin.after(510ms, "\r")
  Stdin.after(510ms + each(1ms, 33ms), "\r")
  Stdin.after(1s, "q")
  expect play(App.on_last_drive()) == 0 and last_screen().contains("Leg 1 of 15")
  expect Stdout.out.contains("THE ROAD ENDS")
}

// The verdict comes by a tick at 25 ms, or by an Enter at 10 ms. The frame that stalls is either
// the one before it or its own.
test "wherever the terminal stalls, no key that's typed meanwhile gets past the verdict" {
  run_as_written()
  set_time_limit(120s)
  sim.set_max_delay(0ms)  // The stall has to catch just that frame.
  var app = App.on_last_drive()
  if each(true, false) {
    Stdin.after(10ms, "\r")
  } else {
    wait_until(edit app, now => now.phase_time == 7125ms)
  }

  stall = Stall.new(each(0ms, 5ms), each(200ms, 2s))
  (keys, asks) =
    each(("\r".repeat(4200), false), ("r\rr", false), ("\rqn\rq", true), ("\r{escape}", true))

  Stdin.after(100ms, keys)
  if asks { Stdin.after(3s, "n\r") }
  Stdin.after(4s, "q")
  (exit_code, seen) = tasks.all(() => with Stdout = stall { play(app) }, () => screen_after(2500ms))

  expect seen.contains(question) == asks
  expect exit_code == 0 and last_screen().contains("THE ROAD ENDS")
}

// Miller's Creek, with this many segments fixed at 0.
fn App.built_straight(count: Int) -> App {
  var app = app_at(:site)
  place_straight(edit app, count)
  app
}

test "two presses of Enter in one read leave the verdict up, and a third starts again" {
  run_as_written()
  Stdin.after(2s, "\r\r")
  Stdin.after(3500ms, "\r")
  Stdin.after(4s, "q")
  (exit_code, screens) = tasks.all(
    () => play(App.built_straight(8)),
    () => [screen_after(1900ms), screen_after(400ms), screen_after(1s)],
  )

  expect exit_code == 0 and screens[0].contains("skip the drive")
  expect screens[1].contains("THE TIPS MISSED") and screens[2].contains("THE TIPS MISSED")
  expect number_after(last_screen(), "Supply") == 12 and last_screen().contains("Storm in 1:15")
}

// The first tick, at 25 ms, brings the storm.
test "Space during a stall on the frame that brings the storm fixes the angle before it" {
  run_as_written()
  sim.set_max_delay(0ms)  // The stall has to catch just that frame.
  var app = App.built_straight(1)
  wait_until(edit app, now => now.time_left() == tick_time)
  angle = app.game().crane.angle
  expect angle.abs() <= 65

  is_pressed = each(true, false)
  if is_pressed { Stdin.after(1s, " ") }
  Stdin.after(3s, "q")
  stall = Stall.new(5ms, 2s)
  (exit_code, seen) = tasks.all(() => with Stdout = stall { play(app) }, () => screen_after(500ms))

  expect seen.contains("The gap still needs 7 segments.")
  expect exit_code == 0 and last_screen().contains("THE STORM IS HERE")
  expect last_screen().contains("The gap still needs {if is_pressed { 6 } else { 7 }} segments.")
  expect number_after(last_screen(), "Angle") == if is_pressed { angle } else { 0 }
}
