// What surrounds a game: choosing a site or the road, pausing, leaving, and the records.
//
// Whether a key does anything is decided here alone, by a test such as `can_restart`. The view uses
// the same tests for its key help.
//
// A method that takes `now`, the screen's clock, acts on the frame that the player sees then, as
// src/playback.stet explains. A test is given that frame as `seen`, or for the help the next one.
part app_rules

import random
import ./bridge { builds_on, is_unstarted }
import ./game { Game, is_press_outcome }
import ./playback { Playback, has_drawn_verdict, hides_tick, is_in_step }
import ./records { Records, covers }
import ./road {
  NextStep, Road, gives_nothing_free, is_built_on, is_last_attempt, is_new, is_scored, is_step,
}
import ./scorebook { Scorebook, awaits_sync }
import ./site { Site, weather }
import ./truck { Stars }

// How much has to be played after a resume before Space works, so that a pause can't do the aiming.
const steadying_time = 1s

// Where the player wants to go from a game.
pub type Exit = list | quit

// `asking` waits to hear whether to abandon the road.
pub type Mode = choosing | playing | paused | asking(Exit, was_paused: Bool)

// Where `go_on` leads, once the building has stopped.
pub type WayOn = skip_drive | next_site | try_again | road(NextStep)

// Where an attempt is made: at a site by itself, or on the leg that a road has reached.
type Course = site(Site) | road(Road)

// While the list is up, the game and the road are the ones that are about to start.
pub type App {
  pub readonly playback: Playback,
  pub readonly road: Road? = none,
  pub readonly mode: Mode = :choosing,
  pub readonly scorebook: Scorebook,
  seeds: random.Rng,
  resumed_at: Duration? = none,  // The game's own time at this attempt's last resume.
}
  // Each of these rules is spelled out in src/app_rules.stet.
  claim is_on_course(self) and has_counted_records(self)

  // An attempt lasts until one of these begins another, and only a press builds on it.
  claim every pub method except [choose, show_list, start, restart, go_on] {
    keeps_joints(old self, self)
      and stands_still_while_stopped(old self, self)
      and waits_after_resume(old self, self)
  }
  claim every pub method except [choose, show_list, start, restart, go_on, release] {
    builds_nothing(old self, self)
  }

  // A road lasts through its attempts, until the player leaves it or starts afresh.
  claim every pub method except [choose, show_list, start] {
    gives_road_nothing_free(old self, self)
      and spends_nothing_on_untouched(old self, self)
      and asks_for_free(old self, self)
  }

  // Only drawing a verdict makes it count as drawn, and no pause or question can hide it till then.
  claim every method except [note_verdict_drawn] {
    if has_drawn_verdict(@playback) { has_drawn_verdict(old @playback) }
  }
  claim if @mode is not :playing { is_in_step(@playback) }

  // No record is ever lowered. Only a press or the file raises one, and a press asks for a sync.
  claim every method { covers(@scorebook.records, old @scorebook.records) }
  claim every method except [release, merge_records] {
    @scorebook.records == old @scorebook.records
  }
  claim every method except [merge_records, end_sync] { awaits_sync(old @scorebook, @scorebook) }

pub fn App.new(seed: u64) -> App {
  var seeds = random.new(seed)
  App { playback: Playback.new(Game.new(:creek, seeds.next())), scorebook: Scorebook.new(), seeds }
}

// The game as the next frame will show it.
pub fn App.game(self) -> read Game { @playback.game }

pub fn App.site(self) -> Site { @game().bridge.site }

pub fn App.best_stars(self, site: Site) -> Stars { @scorebook.records.stars_at(site) }

// Takes in the file's records. A road that's just beginning has to beat those too.
pub fn App.merge_records(edit self, saved: Records) {
  claim @scorebook.on_file == (old @scorebook).on_file.merged(saved)
  claim @scorebook.has_unsaved_record() == not covers(@scorebook.on_file, old @scorebook.records)

  @scorebook.merge(saved)
  if @is_road_beginning() { @scorebook.set_score_to_beat() }
}

pub fn App.end_sync(edit self, has_worked: Bool) {
  claim @scorebook.has_unsaved_record()
    == ((old @scorebook).has_unsaved_record() and not has_worked)
  claim if not has_worked { @scorebook.on_file == old @scorebook.on_file }

  @scorebook.end_sync(has_worked)
}

fn App.is_road_beginning(self) -> Bool { @road is some(road) and road.is_beginning() }

pub fn App.note_verdict_drawn(edit self) { @playback.note_verdict_drawn() }

// Whether `game`, which is a moment of this attempt, is too soon after a resume to let go.
pub fn App.is_steadying(self, game: Game) -> Bool {
  claim if @mode is :playing { result == not takes_press(self, game) }

  @resumed_at is some(resumed) and game.time - resumed < steadying_time
}

// The position in the list, where the road comes after the sites.
pub fn App.place(self) -> Int {
  if @road is none { Int(@site()) } else { Site.all.size }
}

// The list wraps around.
fn course_at(place: Int) -> Course {
  site = Site.all.get(place.floor_mod(Site.all.size + 1)) else return :road(Road.new())
  :site(site)
}

fn App.begin(edit self, course: Course, mode: Mode) {
  proved require if course is :road(road) {
    road.award is none
      and road.score <= @scorebook.records.score
      and road.legs_closed() <= @scorebook.records.legs
  }

  proved require if mode is :choosing and course is :road(road) { is_new(road) }

  seed = @seeds.next()
  match course {
    :site(site) => (@playback, @road) = (Playback.new(Game.new(site, seed)), none)
    :road(road) => {
      (@playback, @road) = (Playback.new(Game.on_terms(road.site(), road.terms(), seed)), road)
    }
  }

  was_choosing = @mode is :choosing
  (@mode, @resumed_at) = (mode, none)

  // Another copy may have set a record, which the list should show and a new road should beat.
  is_new_road = mode is :playing and @is_road_beginning()
  if is_new_road { @scorebook.set_score_to_beat() }
  if is_new_road or (mode is :choosing and not was_choosing) { @scorebook.request_sync() }
}

// Shows the list at the entry that's `offset` places on.
pub fn App.choose(edit self, offset: Int) { @begin(course_at(@place() + offset), :choosing) }

// Leaves the game for its own entry in the list.
pub fn App.show_list(edit self) { @begin(course_at(@place()), :choosing) }

// Starts the site, or the whole road, afresh.
pub fn App.start(edit self) {
  claim if old @road is none {
    is_unstarted(@game().bridge, (old self).site(), (old self).site().terms())
  }

  claim if old @road is none { @road is none } else { @road is some(road) and is_new(road) }
  claim has_just_begun(self) and @resumed_at is none

  @begin(course_at(@place()), :playing)
}

// A pause or a question hides the verdict of `seen`.
pub fn App.is_on_verdict(self, seen: Game) -> Bool { @mode is :playing and seen.phase is :over }

pub fn App.can_restart(self, seen: Game) -> Bool {
  if @mode is :choosing | :asking(_, _) { return false }
  road = @road else return true
  match road.next_step() {
    :rebuild => seen.last_release is not none or @is_on_verdict(seen)
    :next_leg => false
    :new_road => @is_on_verdict(seen)
  }
}

// Restarts a site. On the road it pays for a rebuild, or starts a new road from the last verdict.
pub fn App.restart(edit self, now: Duration) {
  spec is_on_verdict = old @mode is :playing and (old @playback).seen(now).phase is :over
  spec has_let_go =
    (old self).game().bridge.left.joints.size > 0 or (old self).game().bridge.lost > 0
  claim if old @mode is :choosing | :asking(_, _) {
    identical(self, old self)
  } else if old @road is some(before) {
    if (before.award is none and before.spares >= 2 and (has_let_go or is_on_verdict))
        or (is_last_attempt(before) and is_on_verdict) {
      @road is some(after) and is_step(before, after) and has_just_begun(self)
    } else {
      identical(self, old self)
    }
  } else {
    @road is none and @site() == (old self).site() and has_just_begun(self)
  }

  if not @can_restart(@playback.seen(now)) { return }
  @begin(@next_course(), :playing)
}

// The same site again, or wherever the road's next step leads.
fn App.next_course(self) -> Course {
  if @road is some(road) { :road(road.after_step()) } else { :site(@site()) }
}

pub fn App.way_on(self, seen: Game) -> WayOn? {
  if @mode is not :playing { return none }
  match seen.phase {
    :settling | :swinging => none
    :driving => :skip_drive
    :over if @road is some(road) => :road(road.next_step())
    :over => if seen.ending() == :closed { :next_site } else { :try_again }
  }
}

// Skips the truck's drive, or moves on from a verdict.
pub fn App.go_on(edit self, now: Duration) {
  claim if old @mode is :playing and (old @playback).seen(now).phase is :driving {
    @mode is :playing and builds_nothing(old self, self) and waits_after_resume(old self, self)
  } else if old @mode is not :playing or not has_drawn_verdict(old @playback) {
    identical(self, old self)
  } else if old @road is some(before) {
    @road is some(after) and is_step(before, after) and has_just_begun(self)
  }

  way = @way_on(@playback.seen(now)) else return
  match way {
    :skip_drive => @playback.skip_drive(now)
    :next_site => @choose(1)
    :try_again | :road(_) => @begin(@next_course(), :playing)
  }
}

// Space and p are for this part of an attempt. Once it's over, a late press can't skip the report.
pub fn App.is_at_work(self, seen: Game) -> Bool {
  @mode is :playing and seen.phase is :settling | :swinging
}

pub fn App.pause(edit self, now: Duration) {
  spec seen = (old @playback).seen(now)
  claim if old @mode is :playing and seen.phase is :settling | :swinging {
    @mode is :paused and identical(@game(), seen)
  } else {
    identical(self, old self)
  }

  if not @is_at_work(@playback.seen(now)) { return }
  @playback.take_back_unseen(now)
  @mode = :paused
}

pub fn App.resume(edit self) {
  claim if old @mode is :paused { @mode is :playing } else { identical(self, old self) }

  if @mode is :paused { (@mode, @resumed_at) = (:playing, @game().time) }
}

// Whether leaving needs a question first, when the screen shows `seen`.
fn App.has_road_to_lose(self, seen: Game) -> Bool {
  road = @road else return false
  is_on_last_verdict = road.next_step() is :new_road and @is_on_verdict(seen)
  road.legs_closed() > 0 and not is_on_last_verdict
}

// Stops the game to ask about `exit`. Returns false if the player may just leave.
pub fn App.ask(edit self, exit: Exit, now: Duration) -> Bool {
  spec seen = (old @playback).seen(now)
  claim if old @mode is :asking(_, _) {
    result
  } else if old @mode is not :choosing and old @road is some(road) {
    result
      == ((road.leg > 1 or road.award is not none)
        and not (is_last_attempt(road) and old @mode is :playing and seen.phase is :over))
  } else {
    not result
  }

  claim if result and old @mode is :playing {
    @mode == :asking(exit, false) and identical(@game(), seen)
  } else if result and old @mode is :paused {
    @mode == :asking(exit, true)
  } else {
    identical(self, old self)
  }

  if @mode is :asking(_, _) { return true }
  if not @has_road_to_lose(@playback.seen(now)) { return false }

  @playback.take_back_unseen(now)
  @mode = :asking(exit, was_paused: @mode is :paused)
  true
}

// Takes the question away. That counts as a resume, or the question could do the aiming.
pub fn App.stay(edit self) {
  claim if old @mode is :asking(_, is_pause_due) {
    @mode == if is_pause_due { :paused } else { :playing }
  } else {
    identical(self, old self)
  }

  :asking(_, was_paused) = @mode else return
  @mode = :paused
  if not was_paused { @resume() }
}

pub fn App.release(edit self, now: Duration) {
  spec seen = (old @playback).seen(now)
  claim if takes_press(old self, seen) {
    is_press_outcome(seen, @game().bridge)
  } else {
    identical(self, old self)
  }

  claim keeps_best(old self, self, truck.stars(@game().bridge))
  claim keeps_road(old self, self, truck.stars(@game().bridge), seen.time_left())

  if not @can_release(@playback.seen(now)) { return }
  @playback.release(now)

  // The stars count as soon as the tips meet, even if the player doesn't wait for the truck.
  game = @playback.game
  earned = truck.stars(game.bridge)
  if edit @road is some(road) {
    if game.last_release is some(:fell(_, _)) { road.lose_spare() }
    if earned > 0 { road.close_leg(earned, game.seconds_left()) }
    @scorebook.note_road(road)
  } else {
    @scorebook.note_stars(game.bridge.site, earned)
  }
}

fn App.can_release(self, seen: Game) -> Bool {
  @mode is :playing and seen.phase is :swinging and not @is_steadying(seen)
}

pub fn App.tick(edit self, now: Duration) {
  // Time passes alike during the second after a resume, and at any other point of play.
  claim @game().time
    == (old self).game().time + if old @mode is :playing { game.tick_time } else { 0s }
  claim hides_tick(old @playback, @playback, now)

  if @mode is :playing { @playback.tick(now) }
}
