// The Long Road: a scored run of bridges on one stock of spares.
import ./site { Site, Terms, Tolerance, tolerance }
import ./truck { Stars }

pub const legs = 15
pub const rebuild_cost = 2

const starting_spares = 4
const max_spares = 6

const points_per_star = 100
const points_per_second = 5
const points_per_spare = 100

pub type Leg = Int where 1 <= it <= legs
pub type LegCount = Int where 0 <= it <= legs
pub type Score = Int where it >= 0

// `percent` is the share of each site's tolerances.
table Lap | percent: Int {
  first   | 100
  second  | 75
  third   | 50
}

// What closing a leg gave. `points` includes the last leg's `bonus` for the spares in hand.
pub data Award { points: Score, bonus: Score, has_spare: Bool }

// `spares` are those in hand, and go to -1 when too few segments are left. `award` is none until
// this leg closes.
pub type Road {
  pub readonly leg: Leg = 1,
  pub readonly spares: Int = starting_spares,
  pub readonly score: Score = 0,
  pub readonly award: Award? = none,
}

// What follows a verdict.
pub type NextStep = next_leg | rebuild | new_road

pub fn Road.new() -> Road { Road {} }

pub fn Road.site(self) -> Site { Site.all[(@leg - 1) % Site.all.size] }

// The terms for a bridge that's begun on this leg now.
pub fn Road.terms(self) -> Terms {
  require @spares >= 0

  (site, lap) = (@site(), Lap.all[(@leg - 1) / Site.all.size])
  full = tolerance(site)
  Terms {
    spares: Size(@spares),
    tolerance: Tolerance {
      height: full.height * lap.percent / 100,
      slope: full.slope * lap.percent / 100,
    },
    has_mark: site.has_mark and lap is :first,
  }
}

pub fn Road.legs_closed(self) -> LegCount {
  if @award is none { @leg - 1 } else { @leg }
}

// How many spares this leg has earned.
pub fn Road.earned(self) -> Size {
  if @award is some(award) and award.has_spare { 1 } else { 0 }
}

pub fn Road.lose_spare(edit self) { @spares -= 1 }

// Scores this leg, whose bridge has closed with `seconds` on the storm's clock.
pub fn Road.close_leg(edit self, stars: Stars, seconds: Int) {
  require @award is none, @spares >= 0, stars > 0, seconds >= 0

  has_spare = stars == 3 and @spares < max_spares
  if has_spare { @spares += 1 }
  bonus = if @leg == legs { points_per_spare * @spares } else { 0 }
  points = points_per_star * stars + points_per_second * seconds + bonus
  @score += points
  @award = Award { points, bonus, has_spare }
}

pub fn Road.next_step(self) -> NextStep {
  if @award is none {
    if @spares >= rebuild_cost { :rebuild } else { :new_road }
  } else {
    if @leg < legs { :next_leg } else { :new_road }
  }
}

// The road once its next step has been taken.
pub fn Road.after_step(self) -> Road {
  match @next_step() {
    :next_leg => Road { ..self, leg: @leg + 1, award: none }
    :rebuild => Road { ..self, spares: @spares - rebuild_cost }
    :new_road => Road.new()
  }
}
