// What surrounds a game: choosing a site or the road, pausing, leaving, and the records.
import random
import ./bridge { builds_on, is_unstarted }
import ./game { Game, is_press_outcome }
import ./records { Records, covers }
import ./road { Road, gives_nothing_free, is_built_on, is_last_attempt, is_new, is_scored, is_step }
import ./scorebook { Scorebook, awaits_sync }
import ./site { Site, weather }
import ./truck { Stars }

// How much has to be played after a resume before Space works, so that a pause can't do the aiming.
const steadying_time = 1s

// Where the player wants to go from a game.
pub type Exit = list | quit

// `asking` waits to hear whether to abandon the road.
pub type Mode = choosing | playing | paused | asking(Exit, was_paused: Bool)

// When a tick ran, by the screen's clock, and the game as it was until then.
type Tick { time: Duration, before: Game }

// Where an attempt is made: at a site by itself, or on the leg that a road has reached.
type Course = site(Site) | road(Road)

// While the list is up, `game` and `road` are the ones that are about to start.
pub type App {
  pub readonly game: Game,
  pub readonly road: Road? = none,
  pub readonly mode: Mode = :choosing,
  pub readonly scorebook: Scorebook,
  seeds: random.Rng,
  last_tick: Tick? = none,       // It's forgotten once anything else changes the game.
  before_verdict: Game? = none,  // The game just before its verdict, until that has been drawn.
  resumed_at: Duration? = none,  // The game's own time at this attempt's last resume.
}
  claim if @last_tick is some(tick) { tick.before.bridge == @game.bridge }
  claim if @last_tick is some(tick) and tick.before.phase is :over { @game.phase is :over }

  // Only drawing a verdict makes it count as drawn, and no pause or question can hide it before
  // then.
  claim every method except [note_verdict_drawn] {
    if has_drawn_verdict(self) { has_drawn_verdict(old self) }
  }
  claim if @before_verdict is some(before) {
    @mode is :playing
      and @game.phase is :over
      and before.phase is not :over
      and before.bridge == @game.bridge
      and before.time <= @game.time
  }

  // An attempt lasts until `begin` starts another. It keeps its joints, only a press changes its
  // bridge, and nothing at all happens to it during a pause or a question.
  claim every method except [begin, start, choose, restart_at, go_on] {
    builds_on((old self).game.bridge, @game.bridge)
  }
  claim every method except [begin, start, choose, restart_at, go_on, release, release_at] {
    @game.bridge == old @game.bridge
  }
  claim every method except [begin, start, choose, restart_at, go_on] {
    if old @mode is not :playing { identical(@game, old @game) }
  }

  // Whatever sets a stopped game going is noted as a resume, and nothing else is. No segment is let
  // go until a full second has been played since.
  claim if @last_tick is some(tick) { tick.before.time <= @game.time }
  claim every method except [begin, start, choose, restart_at, go_on] {
    if is_stopped(old @mode) and not is_stopped(@mode) {
      @resumed_at == some(@game.time)
    } else {
      @resumed_at == old @resumed_at
    }
  }
  claim every method except [begin, start, choose, restart_at, go_on] {
    if old @resumed_at is some(resumed) and @game.bridge != old @game.bridge {
      old @game.time - resumed >= 1s
    }
  }

  // The road in the list is always a new one.
  claim if @mode is :choosing and @road is some(road) { is_new(road) }

  // A site by itself is played on its own terms.
  claim if @road is none { @game.bridge.terms == @game.bridge.site.terms() }

  // A bridge's stars have been counted already, so a press that's ignored loses none.
  claim if @road is none {
    truck.stars(@game.bridge) <= @scorebook.records.stars_at(@game.bridge.site)
  }
  claim every method except [release, release_at, merge_records] {
    @scorebook.records == old @scorebook.records
  }

  // The road accounts for its bridge, whose leg has been scored exactly if it's closed.
  claim if @road is some(road) {
    is_built_on(@game.bridge, road)
      and (road.award is not none) == (@game.bridge.status() is :closed)
  }
  claim every method except [begin, start, choose, restart_at, go_on, release, release_at] {
    @road == old @road
  }

  // Until a road is left or has had its last verdict, nothing gets a spare back, skips a leg or
  // scores a bridge twice.
  claim every method except [begin, start, choose] {
    if old @road is some(before) and not (is_last_attempt(before) and has_drawn_verdict(old self)) {
      @road is some(after) and gives_nothing_free(before, after)
    }
  }

  // No spare is spent on an attempt until a segment has been let go in it, or it has had a verdict.
  claim every method except [begin, start, choose] {
    if is_untouched(old self) and is_untouched(self) { @road == old @road }
  }

  // Nothing moves while a question is up, and only leaving can cost anything. That goes for a
  // restart too.
  claim every method except [begin, start, choose] {
    if old @mode is :asking(_, _) { identical(@game, old @game) }
  }
  claim every method except [begin, start, choose] {
    if old @mode is :asking(_, _) or @mode is :asking(_, _) {
      @road == old @road and @game.bridge == old @game.bridge
    }
  }

  // No record is ever lowered, and one that a press raises waits to be saved.
  claim if @road is some(road) {
    road.score <= @scorebook.records.score and road.legs_closed() <= @scorebook.records.legs
  }
  claim every method { covers(@scorebook.records, old @scorebook.records) }
  claim every method except [merge_records, end_sync] { awaits_sync(old @scorebook, @scorebook) }

spec fn is_stopped(mode: Mode) -> Bool { mode is :paused | :asking(_, _) }

spec fn has_drawn_verdict(app: App) -> Bool {
  app.game.phase is :over and app.before_verdict is none
}

spec fn is_untouched(app: App) -> Bool {
  bridge = app.game.bridge
  is_unstarted(bridge, bridge.site, bridge.terms) and not has_drawn_verdict(app)
}

// Whether a press counts, when the screen shows `seen`.
spec fn takes_press(app: App, seen: Game) -> Bool {
  app.mode is :playing and if app.resumed_at is some(resumed) { seen.time - resumed >= 1s }
}

// Whether a press left the best stars as they should be. Only the site that's being played can
// gain any, and none are ever lost.
spec fn keeps_best(before: App, after: App, earned: Int) -> Bool {
  every site: Site {
    after.best_stars(site)
      == if before.mode is :playing and before.road is none and site == before.site() {
        max(before.best_stars(site), earned)
      } else {
        before.best_stars(site)
      }
  }
}

// Whether a press left the road and its records as they should be. The bridge that it left has
// `stars`, and the storm's clock had `time_left`.
spec fn keeps_road(before: App, after: App, stars: Int, time_left: Duration) -> Bool {
  (had, has) = (before.scorebook.records, after.scorebook.records)
  was = before.road
    else return after.road is none and has.score == had.score and has.legs == had.legs
  now = after.road else return false
  if stars > 0 and was.award is none {
    is_scored(was, now, stars, (time_left.ms() + 999) / 1000)
      and has.score == max(had.score, now.score)
      and has.legs == max(had.legs, now.leg)
  } else {
    now.spares == was.spares - (after.game.bridge.lost - before.game.bridge.lost)
      and (now.leg, now.score, now.award) == (was.leg, was.score, was.award)
      and has == had
  }
}

// Whether `app` is at the very start of an attempt.
spec fn has_just_begun(app: App) -> Bool {
  (bridge, time_left) = (app.game.bridge, app.game.time_left())
  app.mode is :playing
    and is_unstarted(bridge, bridge.site, bridge.terms)
    and time_left == weather(bridge.site).storm
}

pub fn App.new(seed: u64) -> App {
  var seeds = random.new(seed)
  App { game: Game.new(:creek, seeds.next()), scorebook: Scorebook.new(), seeds }
}

pub fn App.site(self) -> Site { @game.bridge.site }

pub fn App.best_stars(self, site: Site) -> Stars { @scorebook.records.stars_at(site) }

// Takes in the file's records. A road that's just beginning has to beat those too.
pub fn App.merge_records(edit self, saved: Records) {
  claim @scorebook.on_file == (old @scorebook).on_file.merged(saved)
  claim @scorebook.has_unsaved_record() == not covers(@scorebook.on_file, old @scorebook.records)

  @scorebook.merge(saved)
  if @is_road_beginning() { @scorebook.set_score_to_beat() }
}

pub fn App.end_sync(edit self, has_worked: Bool) {
  claim @scorebook.has_unsaved_record()
    == ((old @scorebook).has_unsaved_record() and not has_worked)
  claim if not has_worked { @scorebook.on_file == old @scorebook.on_file }

  @scorebook.end_sync(has_worked)
}

fn App.is_road_beginning(self) -> Bool { @road is some(road) and road.is_beginning() }

// The game as it was drawn last, for a key that's delivered at `now`.
pub fn App.game_on_screen(self, now: Duration) -> read Game {
  claim if result.phase is :over { has_drawn_verdict(self) }

  if @before_verdict is some(before) { return before }
  if @last_tick is some(tick) and tick.time == now { tick.before } else { @game }
}

// From now on, keys apply to the verdict.
pub fn App.note_verdict_drawn(edit self) { @before_verdict = none }

// Whether `game`, which is a moment of this attempt, is too soon after a resume to let go.
pub fn App.is_steadying(self, game: Game) -> Bool {
  claim if @mode is :playing { result == not takes_press(self, game) }

  @resumed_at is some(resumed) and game.time - resumed < steadying_time
}

// The position in the list, where the road comes after the sites.
pub fn App.place(self) -> Int {
  if @road is none { Int(@site()) } else { Site.all.size }
}

// The list wraps around.
fn course_at(place: Int) -> Course {
  site = Site.all.get(place.floor_mod(Site.all.size + 1)) else return :road(Road.new())
  :site(site)
}

fn App.begin(edit self, course: Course, mode: Mode) {
  proved require if course is :road(road) {
    road.award is none
      and road.score <= @scorebook.records.score
      and road.legs_closed() <= @scorebook.records.legs
  }

  proved require if mode is :choosing and course is :road(road) { is_new(road) }

  seed = @seeds.next()
  match course {
    :site(site) => (@game, @road) = (Game.new(site, seed), none)
    :road(road) => (@game, @road) = (Game.on_terms(road.site(), road.terms(), seed), road)
  }

  was_choosing = @mode is :choosing
  @mode = mode
  @last_tick = none
  @before_verdict = none
  @resumed_at = none

  // Another copy may have set a record, which the list should show and a new road should beat.
  is_new_road = mode is :playing and @is_road_beginning()
  if is_new_road { @scorebook.set_score_to_beat() }
  if is_new_road or (mode is :choosing and not was_choosing) { @scorebook.request_sync() }
}

// Leaves the game, and shows the entry that's `offset` places on.
pub fn App.choose(edit self, offset: Int) { @begin(course_at(@place() + offset), :choosing) }

// Starts the site, or the whole road, afresh.
pub fn App.start(edit self) {
  claim if old @road is none {
    is_unstarted(@game.bridge, (old self).site(), (old self).site().terms())
  }

  claim if old @road is none { @road is none } else { @road is some(road) and is_new(road) }
  claim has_just_begun(self) and @resumed_at is none

  @begin(course_at(@place()), :playing)
}

// A pause or a question hides the verdict of `seen`.
pub fn App.is_on_verdict(self, seen: Game) -> Bool { @mode is :playing and seen.phase is :over }

// Whether r works, when the screen shows `seen`.
pub fn App.can_restart(self, seen: Game) -> Bool {
  if @mode is :choosing | :asking(_, _) { return false }
  road = @road else return true
  match road.next_step() {
    :rebuild => seen.last_release is not none or @is_on_verdict(seen)
    :next_leg => false
    :new_road => @is_on_verdict(seen)
  }
}

// Restarts a site. On the road it pays for a rebuild, or starts a new road from the last verdict.
pub fn App.restart_at(edit self, now: Duration) {
  spec is_on_verdict = old @mode is :playing and (old self).game_on_screen(now).phase is :over
  spec has_let_go = old @game.bridge.left.joints.size > 0 or old @game.bridge.lost > 0
  claim if old @mode is :choosing | :asking(_, _) {
    identical(self, old self)
  } else if old @road is some(before) {
    if (before.award is none and before.spares >= 2 and (has_let_go or is_on_verdict))
        or (is_last_attempt(before) and is_on_verdict) {
      @road is some(after) and is_step(before, after) and has_just_begun(self)
    } else {
      identical(self, old self)
    }
  } else {
    @road is none and @site() == (old self).site() and has_just_begun(self)
  }

  if not @can_restart(@game_on_screen(now)) { return }
  if @road is some(road) { @begin(:road(road.after_step()), :playing) } else { @start() }
}

// Moves on from a verdict.
pub fn App.go_on(edit self) {
  claim if old @mode is not :playing or not has_drawn_verdict(old self) {
    identical(self, old self)
  } else if old @road is some(before) {
    @road is some(after) and is_step(before, after) and has_just_begun(self)
  }

  if not @is_on_verdict(@game) or @before_verdict is not none { return }
  if @road is some(road) { return @begin(:road(road.after_step()), :playing) }
  if @game.ending() == :closed { @choose(1) } else { @start() }
}

// Goes back to the last frame, from a tick or a skipped drive that the player hasn't seen.
fn App.take_back_unseen(edit self, now: Duration) {
  if @mode is :playing { @game = @game_on_screen(now) }
  @last_tick = none
  @before_verdict = none
}

pub fn App.pause_at(edit self, now: Duration) {
  claim if old @mode is :playing {
    @mode is :paused and identical(@game, (old self).game_on_screen(now))
  } else {
    identical(self, old self)
  }

  if @mode is not :playing { return }
  @take_back_unseen(now)
  @mode = :paused
}

pub fn App.resume(edit self) {
  claim if old @mode is :paused { @mode is :playing } else { identical(self, old self) }

  if @mode is :paused { (@mode, @resumed_at) = (:playing, @game.time) }
}

// Whether leaving needs a question first, when the screen shows `seen`.
fn App.has_road_to_lose(self, seen: Game) -> Bool {
  road = @road else return false
  is_on_last_verdict = road.next_step() is :new_road and @is_on_verdict(seen)
  road.legs_closed() > 0 and not is_on_last_verdict
}

// Stops the game to ask about `exit`. Returns false if the player may just leave.
pub fn App.ask_at(edit self, exit: Exit, now: Duration) -> Bool {
  spec seen = (old self).game_on_screen(now)
  claim if old @mode is :asking(_, _) {
    result
  } else if old @mode is not :choosing and old @road is some(road) {
    result
      == ((road.leg > 1 or road.award is not none)
        and not (is_last_attempt(road) and old @mode is :playing and seen.phase is :over))
  } else {
    not result
  }

  claim if result and old @mode is :playing {
    @mode == :asking(exit, false) and identical(@game, seen)
  } else if result and old @mode is :paused {
    @mode == :asking(exit, true)
  } else {
    identical(self, old self)
  }

  if @mode is :asking(_, _) { return true }
  if not @has_road_to_lose(@game_on_screen(now)) { return false }

  @take_back_unseen(now)
  @mode = :asking(exit, was_paused: @mode is :paused)
  true
}

// Takes the question away. That counts as a resume, or the question could do the aiming.
pub fn App.stay(edit self) {
  claim if old @mode is :asking(_, is_pause_due) {
    @mode == if is_pause_due { :paused } else { :playing }
  } else {
    identical(self, old self)
  }

  :asking(_, was_paused) = @mode else return
  @mode = :paused
  if not was_paused { @resume() }
}

pub fn App.release(edit self) {
  claim if takes_press(old self, old @game) {
    is_press_outcome(old @game, @game.bridge)
  } else {
    identical(self, old self)
  }

  claim keeps_best(old self, self, truck.stars(@game.bridge))
  claim keeps_road(old self, self, truck.stars(@game.bridge), (old @game).time_left())

  if @mode is not :playing or @is_steadying(@game) or @game.phase is not :swinging { return }

  @game.release()
  @last_tick = none

  // The stars count as soon as the tips meet, even if the player doesn't wait for the truck.
  earned = truck.stars(@game.bridge)
  if edit @road is some(road) {
    if @game.last_release is some(:fell(_, _)) { road.lose_spare() }
    if earned > 0 { road.close_leg(earned, @game.seconds_left()) }
    @scorebook.note_road(road)
  } else {
    @scorebook.note_stars(@game.bridge.site, earned)
  }
}

// A key that comes while the terminal is behind is delivered at the same instant as the overdue
// tick, and after it. The player hasn't seen that tick, so the press is put before it.
pub fn App.release_at(edit self, now: Duration) {
  claim if takes_press(old self, (old self).game_on_screen(now)) {
    is_press_outcome((old self).game_on_screen(now), @game.bridge)
  } else {
    identical(self, old self)
  }

  claim keeps_best(old self, self, truck.stars(@game.bridge))
  claim keeps_road(
    old self,
    self,
    truck.stars(@game.bridge),
    (old self).game_on_screen(now).time_left(),
  )

  seen = @game_on_screen(now)
  if @mode is not :playing or @is_steadying(seen) or seen.phase is not :swinging { return }

  has_ticked = @game.time > seen.time
  @take_back_unseen(now)
  @release()
  if has_ticked { @tick_at(now) }
}

pub fn App.skip_drive_at(edit self, now: Duration) {
  if @mode is not :playing or @game_on_screen(now).phase is not :driving { return }
  @take_back_unseen(now)
  @before_verdict = @game
  @game.skip_drive()
}

pub fn App.tick_at(edit self, now: Duration) {
  claim identical(@game_on_screen(now), old @before_verdict else old @game)

  before = @game
  @tick()
  @last_tick = Tick { time: now, before }
}

pub fn App.tick(edit self) {
  // Time passes alike during the second after a resume, and at any other point of play.
  claim @game.time == old @game.time + if old @mode is :playing { game.tick_time } else { 0s }

  if @mode is not :playing { return }
  before = @game
  @game.tick()
  @last_tick = none
  if @game.phase is :over and before.phase is not :over { @before_verdict = before }
}
