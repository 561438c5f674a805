// Saves of the records that are cut short, or that meet one another.
import io
import json
import tasks
import server/scenarios { check_all_or_nothing, check_concurrent, read_file, run_command }
import ./records { Records, no_records }
import ./records_file { save }
import ./records_paths { records_path, state_home }

// Stands for a copy of the game, whose only record is three stars at the site that it's given.
fn save_stars() -> u8 {
  [word] = Env.args() else return 2
  var mine = no_records
  mine.stars[word.to_int() else return 2] = 3
  save(mine) catch e {
    is_busy = e is io.Error(problem) and problem.reason is :busy
    return io.report(1, if is_busy { "busy" } else { "failed" })
  }

  0
}

fn on_machine(story: fn()) {
  scenarios.run(save_stars, autostart: false, settings: ["XDG_STATE_HOME={state_home}"], story)
}

test "a kill or a failing disk at any point of a save loses nothing" with scenarios {
  on_machine(() => {
    expect run_command("0").exit_code == 0
    check_all_or_nothing("1")
  })
}

test "a copy may save at any point of another's save, even the first" with scenarios {
  on_machine(() => {
    if each(true, false) { expect run_command("0").exit_code == 0 }

    // A copy that's stopped in its turn mustn't freeze the other, which gives up and tries later.
    check_concurrent("1", "2", busy: ["busy"])
  })
}

test "whatever fails while three copies save, every record that was saved stays" with scenarios {
  on_machine(() => {
    expect run_command("3").exit_code == 0
    exits = simulate(() => tasks.map_index(3, site => run_command("{site}").exit_code))
    expect run_command("4").exit_code == 0
    best = json.decode_saved<Records>(read_file(records_path) else panic("the file is gone"))
    expect best.stars[3] == 3 and best.stars[4] == 3
    for site, exit in exits { expect exit != 0 or best.stars[site] == 3 }
  })
}
