// The Long Road: a scored run of bridges on one stock of spares.
import ./bridge { Bridge }
import ./site { Site, Terms, Tolerance, tolerance }
import ./truck { Stars }

pub const legs = 15
pub const rebuild_cost = 2

const starting_spares = 4
const max_spares = 6

const points_per_star = 100
const points_per_second = 5
const points_per_spare = 100

pub type Leg = Int where 1 <= it <= legs
pub type LegCount = Int where 0 <= it <= legs
pub type Score = Int where it >= 0

// `percent` is the share of each site's tolerances.
table Lap | percent: Int {
  first   | 100
  second  | 75
  third   | 50
}

// What closing a leg gave. `points` includes the last leg's `bonus` for the spares in hand.
pub data Award { points: Score, bonus: Score, has_spare: Bool }

// `spares` are those in hand, and go to -1 when too few segments are left. `award` is none until
// this leg closes.
pub type Road {
  pub readonly leg: Leg = 1,
  pub readonly spares: Int = starting_spares,
  pub readonly score: Score = 0,
  pub readonly award: Award? = none,
}
  claim @spares <= 6

// The specs write the rules' figures out, so that a slip in a constant shows.
spec fn are_terms_of(terms: Terms, site: Site, leg: Int) -> Bool {
  quarters = if leg <= 5 { 4 } else if leg <= 10 { 3 } else { 2 }
  Int(site) == (leg - 1) % 5
    and terms.tolerance.height == tolerance(site).height * quarters / 4
    and terms.tolerance.slope == tolerance(site).slope * quarters / 4
    and terms.has_mark == (leg <= 5 and site.has_mark)
}

// Whether `bridge` belongs to this road's leg, and accounts for the spares in hand.
pub spec fn is_built_on(bridge: Bridge, road: Road) -> Bool {
  are_terms_of(bridge.terms, bridge.site, road.leg)
    and road.spares == bridge.terms.spares - bridge.lost + road.earned()
}

pub spec fn is_new(road: Road) -> Bool {
  road.leg == 1 and road.spares == 4 and road.score == 0 and road.award is none
}

// Whether `after` is the road that closing a leg should leave.
pub spec fn is_scored(before: Road, after: Road, stars: Int, seconds: Int) -> Bool {
  earned = if stars == 3 and before.spares != 6 { 1 } else { 0 }
  bonus = if before.leg == 15 { 100 * (before.spares + earned) } else { 0 }
  points = 100 * stars + 5 * seconds + bonus
  after.leg == before.leg
    and after.spares == before.spares + earned
    and after.score == before.score + points
    and after.award is some(award)
    and award.points == points
    and award.bonus == bonus
    and award.has_spare == (earned == 1)
}

// Whether the road can't go on once this attempt is over.
pub spec fn is_last_attempt(road: Road) -> Bool {
  if road.award is none { road.spares < 2 } else { road.leg == 15 }
}

// Whether `after` is the next leg of `before`, its rebuild or a new road, whichever is due.
pub spec fn is_step(before: Road, after: Road) -> Bool {
  if is_last_attempt(before) { return is_new(after) }
  after.score == before.score
    and after.award is none
    and if before.award is none {
      after.leg == before.leg and after.spares == before.spares - 2
    } else {
      after.leg == before.leg + 1 and after.spares == before.spares
    }
}

// No leg is skipped or played again once it's closed, and only closing one gives anything.
pub spec fn gives_nothing_free(before: Road, after: Road) -> Bool {
  if before.award is not none {
    after.score == before.score
      and after.spares == before.spares
      and after.leg == before.leg + if after.award is none { 1 } else { 0 }
  } else if after.award is none {
    after.leg == before.leg and after.score == before.score and after.spares <= before.spares
  } else {
    after.leg == before.leg and after.spares <= before.spares + 1
  }
}

// What follows a verdict.
pub type NextStep = next_leg | rebuild | new_road

pub fn Road.new() -> Road { Road {} }

// Whether nothing has been won or spent on this road yet.
pub fn Road.is_beginning(self) -> Bool {
  claim result == is_new(self)

  self == Road.new()
}

pub fn Road.site(self) -> Site { Site.all[(@leg - 1) % Site.all.size] }

// The terms for a bridge that's begun on this leg now.
pub fn Road.terms(self) -> Terms {
  require @spares >= 0
  claim are_terms_of(result, @site(), @leg) and result.spares == @spares

  (site, lap) = (@site(), Lap.all[(@leg - 1) / Site.all.size])
  full = tolerance(site)
  Terms {
    spares: Size(@spares),
    tolerance: Tolerance {
      height: full.height * lap.percent / 100,
      slope: full.slope * lap.percent / 100,
    },
    has_mark: site.has_mark and lap is :first,
  }
}

pub fn Road.legs_closed(self) -> LegCount {
  if @award is none { @leg - 1 } else { @leg }
}

// How many spares this leg has earned.
pub fn Road.earned(self) -> Size {
  if @award is some(award) and award.has_spare { 1 } else { 0 }
}

pub fn Road.lose_spare(edit self) { @spares -= 1 }

// Scores this leg, whose bridge has closed with `seconds` on the storm's clock.
pub fn Road.close_leg(edit self, stars: Stars, seconds: Int) {
  require @award is none, @spares >= 0, stars > 0, seconds >= 0
  claim is_scored(old self, self, stars, seconds)

  has_spare = stars == 3 and @spares < max_spares
  if has_spare { @spares += 1 }
  bonus = if @leg == legs { points_per_spare * @spares } else { 0 }
  points = points_per_star * stars + points_per_second * seconds + bonus
  @score += points
  @award = Award { points, bonus, has_spare }
}

pub fn Road.next_step(self) -> NextStep {
  claim (result is :new_road) == is_last_attempt(self)

  if @award is none {
    if @spares >= rebuild_cost { :rebuild } else { :new_road }
  } else {
    if @leg < legs { :next_leg } else { :new_road }
  }
}

// The road once its next step has been taken.
pub fn Road.after_step(self) -> Road {
  claim is_step(self, result)

  match @next_step() {
    :next_leg => Road { ..self, leg: @leg + 1, award: none }
    :rebuild => Road { ..self, spares: @spares - rebuild_cost }
    :new_road => Road.new()
  }
}
