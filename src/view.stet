// How the screen is laid out, and what each key does.
import colors { ColorSupport }
import extra/term_ui as ui
import extra/tui
import ./app { App, Exit, WayOn }
import ./cards
import ./color
import ./game { tick_time }
import ./instruments
import ./report
import ./road { NextStep }
import ./scene

const min_columns = 76
const min_rows = 22

// What a pass has put on the screen. src/output.stet works out from that when a verdict is drawn.
pub type InSight = verdict | no_verdict

// This runs again after every key or timer, so the state changes only inside handlers.
// `is_behind` says that the terminal hasn't taken the last frame yet, and the game waits for it.
pub fn show(edit app: App, support: ColorSupport, is_behind: Bool) -> InSight {
  var in_sight = InSight.no_verdict
  ui.with_size((columns, rows) => {
    if columns < min_columns or rows < min_rows {
      // The game waits, since its timer isn't running.
      ui.text("Make the window at least {min_columns} by {min_rows}, or press q to quit.")
      if is_letter_pressed('q') { ui.quit() }
    } else {
      show_game(app, support)
      if app.is_on_verdict(app.game()) { in_sight = :verdict }
      handle_keys(edit app)
      if app.mode is :playing and ui.every("tick", tick_time) and not is_behind {
        app.tick(ui.elapsed())
      }
    }
  })

  in_sight
}

fn show_game(app: App, support: ColorSupport) {
  board(instruments.header_rows(app.road), (edit frame) => {
    instruments.draw_header(edit frame, app.game(), app.road)
  })

  ui.canvas((edit frame) => {
    scene.draw(edit frame, app.game(), support)
    cards.draw(edit frame, app)
  })

  board(instruments.rows, (edit frame) => {
    if app.game().truck_position() is none {
      instruments.draw(edit frame, app.game(), app.is_steadying(app.game()))
    } else {
      report.draw_log(edit frame, app.game())
    }
  })

  ui.row(padding: (1, 0), style: color.on_board(color.plain), () => ui.key_help())
}

// Rows of the dark board, for `draw` to write on.
fn board(rows: Size, draw: fn(edit tui.Frame)) {
  ui.canvas(height: :fixed(rows), (edit frame) => {
    blank = " ".repeat(frame.columns)
    for row in 0..rows { frame.put(0, row, blank, color.on_board(color.plain)) }
    draw(edit frame)
  })
}

// Takes the capital too, since Caps Lock may be on. The help lists only the small letter.
fn is_letter_pressed(letter: Char, help: Str = "") -> Bool {
  ui.is_pressed(:char(letter), help: help) or ui.is_pressed(:char(letter.upper_ascii()))
}

// Each mode has its own keys. Whether one does anything at the moment is for App to say.
fn handle_keys(edit app: App) {
  match app.mode {
    :choosing => handle_menu_keys(edit app)
    :playing => handle_game_keys(edit app)
    :paused => if is_letter_pressed('p', help: "resume") { app.resume() }
    :asking(exit, _) => return handle_answer_keys(edit app, exit)
  }

  if app.mode is not :choosing {
    if is_letter_pressed('r', help: restart_help(app)) { app.restart(ui.elapsed()) }
    if ui.is_pressed(:escape, help: "sites") { ask_or_leave(edit app, :list) }
  }

  if is_letter_pressed('q', help: "quit") { ask_or_leave(edit app, :quit) }
}

fn ask_or_leave(edit app: App, exit: Exit) {
  if not app.ask(exit, ui.elapsed()) { leave(edit app, exit) }
}

fn leave(edit app: App, exit: Exit) {
  match exit {
    :list => app.show_list()
    :quit => ui.quit()
  }
}

fn handle_answer_keys(edit app: App, exit: Exit) {
  if is_letter_pressed('y', help: abandon_help(exit)) { leave(edit app, exit) }
  if is_letter_pressed('n', help: "stay") or ui.is_pressed(:escape, help: "stay") { app.stay() }
}

table abandon_help(exit: Exit) -> Str {
  :list => "abandon"
  :quit => "abandon and quit"
}

fn handle_menu_keys(edit app: App) {
  if ui.is_pressed(:char(' '), help: "start") or ui.is_pressed(:enter) { app.start() }
  if ui.is_pressed(:left, help: "previous site") { app.choose(-1) }
  if ui.is_pressed(:right, help: "next site") { app.choose(1) }
}

// A key can come after a tick or a verdict that hasn't been drawn yet. So each one is listened for
// in every phase, and does what it would have done on the last frame.
fn handle_game_keys(edit app: App) {
  now = ui.elapsed()
  is_at_work = app.is_at_work(app.game())
  space_help = if is_at_work { "fix the segment" } else { "" }
  if ui.is_pressed(:char(' '), help: space_help) { app.release(now) }
  if is_letter_pressed('p', help: if is_at_work { "pause" } else { "" }) { app.pause(now) }
  if ui.is_pressed(:enter, help: enter_help(app.way_on(app.game()))) { app.go_on(now) }
}

fn enter_help(way: WayOn?) -> Text {
  match way {
    none => ""
    some(:skip_drive) => "skip the drive"
    some(:next_site) => "next site"
    some(:try_again) => "try again"
    some(:road(step)) => step_help(step)
  }
}

fn restart_help(app: App) -> Text {
  if not app.can_restart(app.game()) { return "" }
  if app.road is some(road) { step_help(road.next_step()) } else { "restart" }
}

table step_help(step: NextStep) -> Str {
  :next_leg => "next leg"
  :rebuild  => "rebuild"
  :new_road => "new road"
}
