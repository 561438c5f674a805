// The records of the running game, and how they stand with their file.
//
// A sync takes in the file's records and then saves these. `main` makes one whenever it's due.
import ./records { Records, covers, no_records }
import ./road { Road, Score }
import ./site { Site }
import ./truck { Stars }

pub type Scorebook {
  pub readonly records: Records = no_records,
  pub readonly on_file: Records = no_records,  // The best that the file is known to have held.
  pub readonly is_sync_due: Bool = true,
  pub readonly last_sync_failed: Bool = false,
  score_to_beat: Score = 0,  // The best score from before this road.
}
  claim covers(@records, @on_file)

// Whether any record that was raised between `before` and `after` is waiting to be saved. It counts
// as unsaved until the file has been heard from, and no other does.
pub spec fn awaits_sync(before: Scorebook, after: Scorebook) -> Bool {
  is_raised = after.records != before.records
  after.on_file == before.on_file
    and after.has_unsaved_record() == (before.has_unsaved_record() or is_raised)
    and if before.is_sync_due or is_raised { after.is_sync_due }
}

pub fn Scorebook.new() -> Scorebook { Scorebook {} }

// Whether quitting now would lose a record that the player has set.
pub fn Scorebook.has_unsaved_record(self) -> Bool { @records != @on_file }

pub fn Scorebook.is_new_record(self, road: Road) -> Bool { road.score > @score_to_beat }

// Makes the best score so far the one that a road has to beat.
pub fn Scorebook.set_score_to_beat(edit self) { @score_to_beat = @records.score }

pub fn Scorebook.note_stars(edit self, site: Site, stars: Stars) {
  before = @records
  @records.raise_stars(site, stars)
  if @records != before { @request_sync() }
}

pub fn Scorebook.note_road(edit self, road: Road) {
  before = @records
  @records.raise_road(road.score, road.legs_closed())
  if @records != before { @request_sync() }
}

pub fn Scorebook.request_sync(edit self) { @is_sync_due = true }

pub fn Scorebook.merge(edit self, saved: Records) {
  @records = @records.merged(saved)
  @on_file = @on_file.merged(saved)
}

pub fn Scorebook.end_sync(edit self, has_worked: Bool) {
  (@is_sync_due, @last_sync_failed) = (false, not has_worked)
  if has_worked { @on_file = @records }
}
