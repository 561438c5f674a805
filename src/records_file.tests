import system { FakeDisk, FakeEnv }
import ./records_paths { records_path, state_home }

const some_records = Records { stars: [3, 0, 1, 0, 2], score: 505, legs: 1 }

with Fs, Disk, FileInfo, FileControl = FakeDisk.new(),
  Env = FakeEnv {
    vars: Map.of_pairs([("XDG_STATE_HOME", state_home), ("HOME", "/ann")]),
    arguments: [],
  }

test "a missing file means no records, and a save makes its folders" {
  expect load() == no_records
  save(some_records)
  expect load() == some_records
  expect io.read_text(records_path) == `{"stars":[3,0,1,0,2],"score":505,"legs":1}`
}

test "the file is in the home folder if XDG_STATE_HOME is unset or empty" {
  if each(true, false) {
    Env.vars["XDG_STATE_HOME"] = ""
  } else {
    _ = Env.vars.swap_remove("XDG_STATE_HOME")
  }

  save(some_records)
  expect io.list_names("/ann/.local/state/meet-in-the-middle") == ["records.json"]
}

test "XDG_STATE_HOME may be a relative path" {
  Env.vars["XDG_STATE_HOME"] = "state"
  save(some_records)
  expect io.list_names("state/meet-in-the-middle") == ["records.json"] and load() == some_records
}

test "the file keeps the better of each record" (first: Records, second: Records) {
  save(first)
  save(second)
  best = load()
  expect best.score == max(first.score, second.score) and best.legs == max(first.legs, second.legs)
  for i in 0..5 { expect best.stars[i] == max(first.stars[i], second.stars[i]) }
}

test "a damaged file is left as it is" {
  contents = each(
    "not records",
    "",
    "\{}",
    "null",
    `{"stars":[3,0,1,0,2],"score":505,"le`,
    `{"stars":[3,0,1,0,2],"score":505}`,
    `{"stars":[3,0,1,0],"score":505,"legs":1}`,
    `{"stars":[3,0,1,0,2,1],"score":505,"legs":1}`,
    `{"stars":[4,0,1,0,2],"score":505,"legs":1}`,
    `{"stars":[3,0,1,0,2],"score":-1,"legs":1}`,
    `{"stars":[3,0,1,0,2],"score":505,"legs":16}`,
    `{"stars":[3,0,1,0,2],"score":505,"legs":1,"score":2}`,
    `{"stars":[3,0,1,0,2],"score":505,"legs":1,"fastest":9}`,
    `{"stars":[3,0,1,0,2],"score":505,"legs":1} and more`,
  )

  io.make_folders(folder())
  io.save(records_path, contents)
  expect load() fails json.Error { .. }
  expect save(Records { ..some_records, score: 900 }) fails json.Error { .. }
  expect io.read_text(records_path) == contents
}

test "a power cut during a save leaves the old records or the new ones" {
  better = Records { ..some_records, score: 900 }
  save(some_records)
  Disk.power_loss_after = each(0..12)
  is_saved = {
    save(better)
    true
  } catch _ {
    false
  }

  Disk.restart(each(0..10))
  expect load() == better or (load() == some_records and not is_saved)
  save(better)
  expect load() == better
}

test "a pipe in the file's place is refused, and not waited for" {
  io.make_folders(folder())
  file_details.make_pipe(records_path, 0o600)
  expect load() fails io.Error { reason: :not_file, .. }
}

test "a read-only file is loaded, and a save fails even with nothing to add" {
  save(some_records)
  file_details.chmod(records_path, 0o444)
  expect save(each(some_records, Records { ..some_records, score: 900 })) fails io.Error {
    reason: :denied,
    ..,
  }

  expect load() == some_records
}

type Obstacle =
  | nothing
  | no_room
  | little_room
  | file_size_limit
  | failing_writes
  | failing_syncs
  | read_only_file
  | read_only_folder

fn put_in_the_way(obstacle: Obstacle) {
  size = io.read(records_path).size
  match obstacle {
    :nothing => {}
    :no_room => Fs.free_bytes = 0
    :little_room => Fs.free_bytes = size
    :file_size_limit => Fs.max_file_size = size
    :failing_writes => Fs.write_errors_one_in = 1
    :failing_syncs => Fs.syncs_before_failure = 0
    :read_only_file => file_details.chmod(records_path, 0o444)
    :read_only_folder => file_details.chmod(folder(), 0o555)
  }
}

fn can_save(mine: Records) -> Bool {
  save(mine) catch _ { return false }
  true
}

// The list's warning goes by the first of these saves.
test "a save with nothing to add works exactly when one with a new record would" {
  had = each(no_records, some_records)
  save(had)
  before = io.read(records_path)
  obstacle = each(Obstacle.all)
  put_in_the_way(obstacle)

  could_save = can_save(had)
  expect io.read(records_path) == before
  expect could_save == can_save(Records { stars: [3; 5], score: 11_000, legs: 15 })
  expect could_save == (obstacle is :nothing)
}
