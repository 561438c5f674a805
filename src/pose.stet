// Where the arms are in the picture at one moment. Heights are much exaggerated.
import ./arm { Arm }
import ./bridge { Bank }
import ./game { Game }
import ./site { Site }
import ./stage { Stage }

// Room beyond an arm for a swinging segment, in millimeters.
const swing_room = 700.0

// `left` and `right` have the height of each joint from the bank, and then of the tip.
pub type Pose { pub readonly stage: Stage, left: List<F64>, right: List<F64>, mm_per_row: F64 }

// The view zooms out only if an arm strays too far to fit, since that makes both arms seem to move.
// An arm that's still sinking has no segment swinging from it, and needs no room for one.
pub fn Pose.new(game: Game, stage: Stage) -> Pose {
  (left, right) = (moving_heights(game, :left), moving_heights(game, :right))
  var highest = usual_rise(game.bridge.site) + swing_room, lowest = 0.0
  for bank in Bank.all {
    arm = game.bridge.arm(bank)
    for height in heights_under(arm, arm.size()) { highest = max(highest, height + swing_room) }
  }

  for height in left + right {
    (highest, lowest) = (max(highest, height), min(lowest, height))
  }

  rows_above = F64(max(stage.road_row - 2, 1))
  rows_below = F64(max(stage.river_row() - stage.road_row - 1, 1))
  mm_per_row = max(highest / rows_above, -lowest / rows_below)
  Pose { stage, left, right, mm_per_row }
}

// How high an arm may stand before its last pieces bring it down, if it's aimed within a few mm/m.
fn usual_rise(site: Site) -> F64 { 200.0 + 0.7 * F64(site.flex * site.span.ceil_div(2).pow(4)) }

pub fn heights_under(arm: Arm, load: Int) -> List<F64> {
  List.filled_by(arm.size() + 1, count => F64(arm.point(count, load).height))
}

// An arm that has just taken a segment's weight sinks to its new shape, with a small bounce.
fn moving_heights(game: Game, bank: Bank) -> List<F64> {
  arm = game.bridge.arm(bank)
  after = heights_under(arm, arm.size())
  if game.phase is not :settling or game.last_release != :fixed(bank) { return after }

  before = heights_under(arm, arm.size() - 1)
  seconds = game.phase_time.float_seconds()
  still_to_go = (-4.5 * seconds).exp() * (7.0 * seconds).cos()
  List.filled_by(after.size, i => after[i] + (before[i] - after[i]) * still_to_go)
}

pub fn Pose.heights(self, bank: Bank) -> [F64] {
  match bank {
    :left => @left
    :right => @right
  }
}

// In rows from the top of the picture.
pub fn Pose.row_of(self, height: F64) -> F64 { F64(@stage.road_row) - height / @mm_per_row }

// The row of the road's surface in a column, once both arms are finished.
pub fn Pose.surface_row(self, column: Int) -> F64 {
  if not @stage.left_edge <= column < @stage.right_edge { return @row_of(0.0) }
  columns = @stage.segment_columns
  is_on_left = column < @stage.left_edge + (@left.size - 1) * columns
  offset = if is_on_left { column - @stage.left_edge } else { @stage.right_edge - 1 - column }
  heights = @heights(if is_on_left { :left } else { :right })
  (inner, outer) = (heights[offset / columns], heights[offset / columns + 1])
  @row_of(inner + (outer - inner) * (F64(offset % columns) + 0.5) / F64(columns))
}
