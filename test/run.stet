// Types into the built program, PROGRAM, on a terminal of its own, and checks what it draws.
// It tries Space right after a resume. Then it starts again, and holds Space down for a whole
// bridge, which droops and misses. Last, it finds the saved records in the list, and pays for a
// rebuild on the road.
import exec
import io
import net
import settings
import tasks
import extra/tui

// Plays the program's output on `screen`, which is a terminal emulator, until that shows `text`.
// It types `held_keys` again after each piece of output.
fn wait_for(terminal: net.Conn, edit screen: tui.Pane, text: Str, held_keys: Str = "") {
  deadline = Clock.monotonic() + 60s
  while not screen.frame(0).text().contains(text) {
    if Clock.monotonic() > deadline { panic("it never showed {text}: {screen.frame(0).text()}") }
    if not held_keys.is_empty() { terminal.add(held_keys.bytes) }
    output = tasks.limit_waits(10s, () => terminal.next()) catch _ { none }
    _ = screen.push(output else panic("it didn't show {text}, but {screen.frame(0).text()}"))
  }
}

fn main() {
  program = settings.program("PROGRAM") else panic("PROGRAM isn't set")
  options = exec.Start {
    input: :terminal,
    output: :terminal,
    rows: 24,
    columns: 80,
    input_permit: exec.any_input(),
    settings: [exec.EnvVar { name: "XDG_STATE_HOME", value: "state" }],
  }

  io.make_folders("state/meet-in-the-middle")
  io.save("state/meet-in-the-middle/records.json", `{"stars":[2,0,0,0,0],"score":505,"legs":1}`)

  :started(child) = exec.start(program, options) else panic("it didn't start")
  terminal = Exec.stream(child, :input) else panic("it has no terminal")
  var screen = tui.Pane.new(80, 24, 0)
  wait_for(terminal, edit screen, "1. Miller's Creek  ★★☆")
  if screen.frame(0).text().contains("aren't being saved") { panic("it can't save its records") }
  terminal.add(" ".bytes)
  wait_for(terminal, edit screen, "fix the segment")

  // The second pause keeps the message up, however slow this machine is.
  wait_for(terminal, edit screen, "Segment 1 of 4 on the left.")
  terminal.add("pp p".bytes)
  wait_for(terminal, edit screen, "Steady... Space works again in a moment.")
  terminal.add("p".bytes)
  wait_for(terminal, edit screen, "Segment 1 of 4 on the left.")
  if not screen.frame(0).text().contains("Supply 12") { panic("Space let go after a resume") }

  terminal.add("r".bytes)
  wait_for(terminal, edit screen, "Truck:", held_keys: " ")
  wait_for(terminal, edit screen, "THE TIPS MISSED")
  wait_for(terminal, edit screen, "I'm across")
  terminal.add("\x1b".bytes)
  wait_for(terminal, edit screen, "1. Miller's Creek  ★★☆")
  terminal.add("\x1b[D".bytes)
  wait_for(terminal, edit screen, "Best score 505.")
  terminal.add(" ".bytes)
  wait_for(terminal, edit screen, "r rebuild", held_keys: " ")
  terminal.add("rr".bytes)
  wait_for(terminal, edit screen, "Supply 10 ■■■■■■■■□□ 2 spare")
  terminal.add("q".bytes)

  // Read to the end, since it can't end while the terminal's buffer is full.
  while tasks.limit_waits(10s, () => terminal.next()) is not none {}
  if not exec.wait_for_end(child) is :exited(0) { panic("it didn't end cleanly") }
}
