// The file that keeps the records. Any number of copies of the game may share it.
import file_changes
import file_details
import io
import json
import settings
import ./records { Records, covers, no_records }
import ./road { legs }

// The screen stands still during a save, so it doesn't wait long for another copy's.
const time_to_wait = 2s

// No records take more room than these.
const longest = Records { stars: [3; 5], score: Int.max_value(), legs }

fn folder() -> Path {
  settings.path("XDG_STATE_HOME/meet-in-the-middle")
    else settings.path("HOME/.local/state/meet-in-the-middle")
    else fail settings.invalid("HOME", "it isn't set")
}

fn file() -> Path { "{folder()}/records.json" }

pub fn load() -> Records {
  // `io.read` would wait for ever if a pipe were in the file's place.
  opened = file_details.open_regular_file(file()) catch io.Error { reason: :missing, .. } {
    return no_records
  }

  json.decode_saved<Records>(opened.read_all())
}

// Leaves the better of each record in the file. If the file is damaged or can't be written, this
// fails and leaves it as it is, even if there's nothing to add.
pub fn save(mine: Records) {
  io.make_folders(folder())
  io.update(file(), wait: time_to_wait, contents => with_records(contents, mine).into_bytes())
  check_writable()
}

// An update that changes nothing writes nothing, so it notices neither a read-only file nor a full
// disk.
fn check_writable() {
  _ = io.open_to_write(file(), create: false)
  trial = file_changes.create_unnamed(folder())
  trial.add(json.encode(longest))
  trial.sync()
}

fn with_records(contents: [u8]?, mine: Records) -> Text {
  // What's written reads back, and lowers nothing.
  claim if succeeds {
    any written: Records {
      json.spells(result, written)
        and covers(written, mine)
        and if contents is some(saved) { covers(written, json.decode_saved<Records>(saved)) }
    }
  }

  best = if contents is some(saved) { json.decode_saved<Records>(saved).merged(mine) } else { mine }
  json.encode(best)
}
