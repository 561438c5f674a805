// The two arms, the supply that they share, and the rule for closing the gap.
import ./arm { Angle, Arm, Point, height_at, slope_at }
import ./site { Site, Terms, Tolerance }

pub type Bank = left | right

// `short` means that too few segments remain to reach the middle.
pub type Status = building | closed | missed | short

// How far the left tip is above the right one, and how much more steeply it climbs to the right.
pub data Mismatch { height: Int, slope: Int }

// `supply` includes the segment that's on the crane. `lost` counts those that fell into the gorge.
pub type Bridge {
  pub readonly site: Site,
  pub readonly terms: Terms,
  pub readonly left: Arm,
  pub readonly right: Arm,
  pub readonly supply: Size,
  pub readonly lost: Size = 0,
}
  // Every segment is in the supply, in an arm or in the gorge.
  claim @supply + @left.joints.size + @right.joints.size + @lost == @site.span + @terms.spares

  // The banks take turns, starting on the left, and the arms never overlap.
  claim 0 <= @left.joints.size - @right.joints.size <= 1
  claim @left.joints.size + @right.joints.size <= @site.span

  // Both arms give as much as the site's steel does.
  claim @left.flex == @site.flex and @right.flex == @site.flex

  claim every method { builds_on(old self, self) }

// Whether `after` has every joint of `before`, unchanged.
pub spec fn builds_on(before: Bridge, after: Bridge) -> Bool {
  after.site == before.site
    and after.terms == before.terms
    and extends(before.left, after.left)
    and extends(before.right, after.right)
}

spec fn extends(before: Arm, after: Arm) -> Bool {
  after.flex == before.flex
    and after.joints.size >= before.joints.size
    and every i in 0..before.joints.size { after.joints[i] == before.joints[i] }
}

pub spec fn is_unstarted(bridge: Bridge, site: Site, terms: Terms) -> Bool {
  bridge.site == site and bridge.terms == terms and bridge.supply == site.span + terms.spares
}

pub fn Bridge.new(site: Site) -> Bridge { Bridge.on_terms(site, site.terms()) }

pub fn Bridge.on_terms(site: Site, terms: Terms) -> Bridge {
  claim is_unstarted(result, site, terms)

  supply = site.span + terms.spares
  Bridge { site, terms, left: Arm.new(site.flex), right: Arm.new(site.flex), supply }
}

pub fn Bridge.arm(self, bank: Bank) -> read Arm {
  match bank {
    :left => @left
    :right => @right
  }
}

// How many segments this bank's arm has when it's finished. An odd one goes to the left.
pub fn Bridge.full_size(self, bank: Bank) -> Size {
  claim if is_complete(self) { result == @arm(bank).joints.size }

  match bank {
    :left => @site.span.ceil_div(2)
    :right => @site.span / 2
  }
}

pub fn Bridge.next_bank(self) -> Bank {
  claim (result is :right) == (@right.joints.size < @left.joints.size)

  if @left.size() == @right.size() { :left } else { :right }
}

pub fn Bridge.still_needed(self) -> Size { @site.span - @left.size() - @right.size() }

pub fn Bridge.is_building(self) -> Bool {
  claim result == (not is_complete(self) and @lost <= @terms.spares)

  0 < @still_needed() <= @supply
}

// Fixes the next segment to the arm whose turn it is.
pub fn Bridge.fix(edit self, angle: Angle) {
  proved require @is_building()
  claim @supply == old @supply - 1 and @lost == old @lost
  claim if (old @left).joints.size == (old @right).joints.size {
    @left.joints == (old @left).joints + [angle] and @right == old @right
  } else {
    @right.joints == (old @right).joints + [angle] and @left == old @left
  }

  match @next_bank() {
    :left => @left.fix(angle)
    :right => @right.fix(angle)
  }

  @supply -= 1
}

// The next segment falls into the gorge. It's still the same bank's turn.
pub fn Bridge.lose_segment(edit self) {
  proved require @is_building()
  claim @supply == old @supply - 1 and @left == old @left and @right == old @right

  @supply -= 1
  @lost += 1
}

// The arms point at each other, so their slopes agree when one rises as much as the other falls.
pub fn mismatch_of(left: Point, right: Point) -> Mismatch {
  Mismatch { height: left.height - right.height, slope: left.slope + right.slope }
}

pub fn Bridge.mismatch(self) -> Mismatch { mismatch_of(@left.tip(), @right.tip()) }

pub fn Mismatch.is_within(self, limit: Tolerance) -> Bool {
  @height.abs() <= limit.height and @slope.abs() <= limit.slope
}

pub fn Bridge.status(self) -> Status {
  claim (result is :closed) == (is_complete(self) and tips_agree(self))
  claim (result is :missed) == (is_complete(self) and not tips_agree(self))

  // The work is never called off while there are enough segments to finish it.
  claim (result is :short) == (not is_complete(self) and @lost > @terms.spares)

  if @is_building() { return :building }
  if @still_needed() > 0 { return :short }
  if @mismatch().is_within(@terms.tolerance) { :closed } else { :missed }
}

pub spec fn is_complete(bridge: Bridge) -> Bool {
  bridge.left.joints.size + bridge.right.joints.size == bridge.site.span
}

// Both slopes are taken from left to right here, as a driver would meet them.
spec fn tips_agree(bridge: Bridge) -> Bool {
  (on_left, on_right) = (bridge.left.joints.size, bridge.right.joints.size)
  step = height_at(bridge.right, on_right, on_right) - height_at(bridge.left, on_left, on_left)
  slope_before = slope_at(bridge.left, on_left, on_left)
  slope_after = -slope_at(bridge.right, on_right, on_right)
  limit = bridge.terms.tolerance
  -limit.height <= step <= limit.height
    and -limit.slope <= slope_after - slope_before <= limit.slope
}
