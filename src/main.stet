// meet-in-the-middle
//
// Runs the game on the terminal until the player quits.
import cli
import colors { ColorSupport }
import io
import screen_io { ScreenIo }
import terminal
import extra/term_ui as ui
import ./app { App }
import ./output
import ./records_file

// Build a bridge from both banks of a gorge, and make its halves meet before the storm.
data Options is cli.Cli {}

// How long the program has to finish after a signal such as SIGTERM. Saves may take the first 5 s,
// as `as_cleanup` allows, and the rest is for saying that they failed.
const time_to_stop = 6s

// Exchanges records with their file. A signal doesn't cut that short, and the game plays on if it
// fails.
fn sync_records(edit app: App) {
  as_cleanup(() => {
    app.merge_records(records_file.load())
    records_file.save(app.scorebook.records)
  }) catch _ {
    return app.end_sync(has_worked: false)
  }

  app.end_sync(has_worked: true)
}

// Runs the view, and keeps the records in step with their file from start to end.
fn run_with_records(edit app: App, support: ColorSupport) -> ui.Ending {
  sync_records(edit app)
  ending = output.run_view(edit app, support, after_pass: (edit draft) => {
    if draft.scorebook.is_sync_due { sync_records(edit draft) }
  })

  // The last try is made before the screen is given back, where a signal can't end the program
  // before it has reported.
  if app.scorebook.last_sync_failed { sync_records(edit app) }
  ending
}

// Takes over the terminal for the game, and then puts it back.
fn run_on_screen(edit app: App) -> ui.Ending {
  support = terminal.palette(:output)
  (ending, received) = terminal.full_screen(time_to_stop, screen => with ScreenIo = screen.io() {
    run_with_records(edit app, support)
  })

  // If a signal stopped the program, it exits by that signal once main has returned.
  if received is some(signal) { Signals.exit_with_signal(signal) }
  ending
}

// Plays until the game ends, and returns the exit code.
fn play(take app: App) -> u8 {
  code = exit_code(run_on_screen(edit app)) catch e {
    io.report(1, "meet-in-the-middle: can't use the terminal: {e}")
  }

  if app.scorebook.has_unsaved_record() {
    Log.line("meet-in-the-middle: your new records weren't saved.")
  }

  code
}

table exit_code(ending: ui.Ending) -> u8 {
  :quit        => 0
  :interrupted => 130  // as a shell reports Ctrl-C
}

pub fn main() -> u8 {
  _ = cli.read<Options>("meet-in-the-middle") catch e { return cli.report(e) }
  play(App.new(u64(Random.below(Int.max_value()))))
}
