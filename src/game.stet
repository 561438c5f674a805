// One attempt at one site, from the first lift to the truck's report.
import random
import ./arm { Angle }
import ./bridge { Bank, Bridge, builds_on, is_complete, is_unstarted }
import ./crane { Crane }
import ./site { Site, Terms, weather }
import ./survey

// The game moves in fixed steps, so a terminal that falls behind slows it down and skips nothing.
pub const tick_time = 25ms

// How long an arm takes to settle, while the crane fetches the next segment.
pub const settling_time = 1100ms

// The truck's time on each segment, and how many segments of road it covers on each bank.
const time_per_segment = 550ms
const approach = 1.0

pub type Phase = settling | swinging | driving | over

// What became of the segment that was let go last.
pub type Release = fixed(Bank) | fell(Bank, angle: Int)

pub type Ending = closed | missed | short | storm

// `work_time` counts toward the storm, and stops when the building does. `time` never stops.
pub type Game {
  pub readonly bridge: Bridge,
  pub readonly crane: Crane,
  pub readonly phase: Phase = :settling,
  pub readonly last_release: Release? = none,
  pub readonly time: Duration = 0s,
  pub readonly phase_time: Duration = 0s,
  work_time: Duration = 0s,
  rng: random.Rng,
}
  claim if @phase is :swinging { @bridge.is_building() }
  claim if @phase is :driving { @bridge.still_needed() == 0 }
  claim (@last_release is none) == is_unstarted(@bridge, @bridge.site, @bridge.terms)

  // The storm stops unfinished work when its time is up, and never sooner. It spares a bridge
  // that's finished.
  claim @work_time >= 0s
  claim (@work_time >= weather(@bridge.site).storm) == (@phase is :over and @bridge.is_building())

  claim every method { builds_on((old self).bridge, @bridge) }

  // Neither time, the wind nor the truck moves an arm or takes a segment.
  claim every method except [release] { @bridge == old @bridge }

  // A verdict is final, and a finished bridge gets none until the truck has set out.
  claim every method {
    if old @phase is :over { @phase is :over }
  }
  claim every method {
    if @phase is :over and is_complete(@bridge) { old @phase is :driving | :over }
  }

  // Only time brings the storm nearer.
  claim every method except [tick] { @work_time == old @work_time }

pub fn Game.new(site: Site, seed: u64) -> Game { Game.on_terms(site, site.terms(), seed) }

pub fn Game.on_terms(site: Site, terms: Terms, seed: u64) -> Game {
  claim is_unstarted(result.bridge, site, terms) and result.time_left() == weather(site).storm

  var rng = random.new(seed)
  Game { bridge: Bridge.on_terms(site, terms), crane: Crane.new(edit rng), rng }
}

pub fn Game.time_left(self) -> Duration { weather(@bridge.site).storm - @work_time }

// What the storm's clock shows.
pub fn Game.seconds_left(self) -> Int { @time_left().ms().ceil_div(1000) }

// From 0 at the start to 1 when the storm arrives.
pub fn Game.wind(self) -> F64 {
  @work_time.float_seconds() / weather(@bridge.site).storm.float_seconds()
}

pub fn Game.ending(self) -> Ending? {
  claim (result is none) == (@phase is not :over)
  claim if result is some(ending) {
    (ending is :closed) == (@bridge.status() is :closed)
      and (ending is :missed) == (@bridge.status() is :missed)
      and (ending is :short) == (@bridge.status() is :short)
  }

  // The storm is blamed exactly when its clock has run out.
  claim (result is some(:storm)) == (@time_left() <= 0s)

  if @phase is not :over { return none }
  match @bridge.status() {
    :closed => :closed
    :missed => :missed
    :short => :short
    :building => :storm
  }
}

// The finished bridge that the work is heading for. It's none while letting go would drop the
// segment, or if too few segments are left.
pub fn Game.outlook(self) -> Bridge? {
  claim if @phase is :swinging {
    if Angle.of(@crane.angle) is some(angle) {
      result is some(finished) and survey.is_forecast(finished, @bridge, angle)
    } else {
      result is none
    }
  }

  if @phase is :swinging { return survey.forecast(@bridge, try Angle.of(@crane.angle)) }
  if @bridge.is_building() { return survey.forecast(@bridge, survey.drawn_angle(@bridge)) }
  if @bridge.still_needed() == 0 { @bridge } else { none }
}

// Whether `after` is the bridge that a press should leave, in a game that stood at `before`. Only a
// swinging segment can be let go. It leaves the supply, for the river or for the arm whose turn it
// is.
pub spec fn is_press_outcome(before: Game, after: Bridge) -> Bool {
  was = before.bridge
  if before.phase is not :swinging { return after == was }
  if after.supply != was.supply - 1 { return false }
  angle = Angle.of(before.crane.angle)
    else return after.lost == was.lost + 1 and after.left == was.left and after.right == was.right
  after.lost == was.lost
    and if was.left.joints.size == was.right.joints.size {
      after.left.joints == was.left.joints + [angle] and after.right == was.right
    } else {
      after.right.joints == was.right.joints + [angle] and after.left == was.left
    }
}

// For the last segment, the gauges show just what a press will give.
pub proof fn last_outlook_is_exact(game: Game, shown: Bridge, after: Bridge) {
  require game.phase is :swinging, is_press_outcome(game, after), is_complete(after)
  require after.site == game.bridge.site, after.terms == game.bridge.terms
  require game.outlook() == shown
  claim shown == after
}

// Lets go of the segment, at the angle that it has now.
pub fn Game.release(edit self) {
  claim is_press_outcome(old self, @bridge)

  // A second press can't cost a second segment, and a press at the wrong time does nothing at all.
  claim if old @phase is :swinging { @phase is :settling } else { identical(self, old self) }

  if @phase is not :swinging { return }
  bank = @bridge.next_bank()
  if Angle.of(@crane.angle) is some(angle) {
    @bridge.fix(angle)
    @last_release = :fixed(bank)
  } else {
    @bridge.lose_segment()
    @last_release = :fell(bank, @crane.angle)
  }

  @crane = Crane.new(edit @rng)
  (@phase, @phase_time) = (:settling, 0s)
}

pub fn Game.tick(edit self) {
  // The storm's clock runs for just as long as there's building to do.
  spec is_working = old @phase is not :over and (old @bridge).is_building()
  claim @time_left() == (old self).time_left() - if is_working { tick_time } else { 0s }

  @time += tick_time
  @phase_time += tick_time
  if @phase is not :over and @bridge.is_building() {
    @work_time += tick_time
    if @work_time >= weather(@bridge.site).storm { (@phase, @phase_time) = (:over, 0s) }
  }

  if @phase is :swinging { @crane.rock(tick_time, weather(@bridge.site), @wind()) }

  next = @next_phase()
  if next != @phase { (@phase, @phase_time) = (next, 0s) }
}

fn Game.next_phase(self) -> Phase {
  match @phase {
    :settling if @phase_time < settling_time => :settling
    :settling if @bridge.is_building() => :swinging
    :settling => if @bridge.still_needed() == 0 { :driving } else { :over }
    :swinging => :swinging
    :driving => if @truck_position() == some(@far_road()) { :over } else { :driving }
    :over => :over
  }
}

pub fn Game.skip_drive(edit self) {
  if @phase is :driving { (@phase, @phase_time) = (:over, 0s) }
}

fn Game.far_road(self) -> F64 { F64(@bridge.site.span) + approach }

// Where the truck is, in segments from the left bank. It's none until the arms are finished.
pub fn Game.truck_position(self) -> F64? {
  if @phase is :driving {
    driven = @phase_time.float_seconds() / time_per_segment.float_seconds()
    return min(driven - approach, @far_road())
  }

  if @phase is :over and @bridge.still_needed() == 0 { @far_road() } else { none }
}

// How many joints the truck has reported on so far.
pub fn Game.joints_crossed(self) -> Size {
  // By the verdict it has reported on them all, whether the tips met or missed.
  claim if @phase is :over and is_complete(@bridge) { result == @bridge.site.span + 1 }
  claim if not is_complete(@bridge) { result == 0 }

  position = @truck_position() else return 0
  (position.floor() + 1.0).to_int_clamped(0, @bridge.site.span + 1)
}
