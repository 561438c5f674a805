// Draws the arms, the forecast of where they'll settle, and the crane with its segment.
import ./arm { Angle, segment_meters }
import ./bridge { Bank }
import ./color { Rgb, rgb }
import ./game { Game, settling_time }
import ./picture { Picture }
import ./pose { Pose, heights_under }

// Neighboring segments differ in shade, so that the joints can be seen.
const paints = [rgb(0xf2622e), rgb(0xff9152)]
const steel = rgb(0xc6c6c6)

const cable_row = 1

// While an arm settles, the crane spends this share of the time crossing, and the rest lowering.
const crossing_share = 0.6

// The segment that's `index` places out from a bank, with the rows of its two ends.
type Segment { bank: Bank, index: Int, inner: F64, outer: F64 }

// The row of its top, at the middle of the column that's `offset` along it.
fn Segment.row_at(self, offset: Int, columns: Int) -> F64 {
  @inner + (@outer - @inner) * (F64(offset) + 0.5) / F64(columns)
}

fn Segment.lowered(self, rows: F64) -> Segment {
  Segment { ..self, inner: @inner + rows, outer: @outer + rows }
}

fn segments(pose: Pose, bank: Bank, heights: [F64]) -> List<Segment> {
  List.filled_by(heights.size - 1, index => Segment {
    bank,
    index,
    inner: pose.row_of(heights[index]),
    outer: pose.row_of(heights[index + 1]),
  })
}

// A steep segment is drawn thicker, so that its columns still touch.
fn draw_segment(edit picture: Picture, pose: Pose, segment: Segment, ink: Rgb) {
  columns = pose.stage.segment_columns
  usual = max(1.0, F64(pose.stage.rows) / 24.0)
  thickness = max(usual, (segment.outer - segment.inner).abs() / F64(columns) + 0.5)
  for offset in 0..columns {
    top = segment.row_at(offset, columns)
    column = pose.stage.column_from(segment.bank, segment.index * columns + offset)
    picture.band(column, top, top + thickness, ink)
  }
}

pub fn draw_arms(edit picture: Picture, pose: Pose) {
  for bank in Bank.all {
    for segment in segments(pose, bank, pose.heights(bank)) {
      draw_segment(edit picture, pose, segment, paints[segment.index % 2])
    }
  }
}

pub fn draw_forecast(edit picture: Picture, pose: Pose, game: Game) {
  if game.phase is :over or not game.bridge.is_building() { return }
  outlook = game.outlook() else return
  ink = if outlook.status() is :closed { color.good } else { color.plain }
  columns = pose.stage.segment_columns
  for bank in Bank.all {
    arm = outlook.arm(bank)
    for segment in segments(pose, bank, heights_under(arm, arm.size())) {
      for offset in 0..columns {
        column = pose.stage.column_from(bank, segment.index * columns + offset)
        picture.dot(column, segment.row_at(offset, columns), ink)
      }
    }
  }
}

// The next segment on this bank, held at `angle` to the tip of its arm.
fn held_segment(pose: Pose, game: Game, bank: Bank, angle: Int) -> Segment {
  arm = game.bridge.arm(bank)
  tip = arm.tip()
  outer = tip.height + (tip.slope + angle) * segment_meters
  Segment {
    bank,
    index: arm.size(),
    inner: pose.row_of(F64(tip.height)),
    outer: pose.row_of(F64(outer)),
  }
}

fn middle_column(pose: Pose, bank: Bank, index: Int) -> Int {
  columns = pose.stage.segment_columns
  pose.stage.column_from(bank, index * columns + columns / 2)
}

pub fn draw_crane(edit picture: Picture, pose: Pose, game: Game) {
  draw_cableway(edit picture, pose)
  if game.phase is :settling and game.last_release is some(:fell(bank, angle)) {
    draw_fall(edit picture, pose, held_segment(pose, game, bank, angle), game.phase_time)
  }

  if game.phase is :over or not game.bridge.is_building() { return }
  segment = held_segment(pose, game, game.bridge.next_bank(), game.crane.angle)
  target = middle_column(pose, segment.bank, segment.index)
  progress = if game.phase is :swinging {
    1.0
  } else {
    game.phase_time.float_seconds() / settling_time.float_seconds()
  }

  if progress < crossing_share {
    from = last_trolley_column(pose, game)
    moved = F64(target - from) * eased(progress / crossing_share)
    return draw_trolley(
      edit picture,
      from + moved.to_int_clamped(-picture.columns, picture.columns),
    )
  }

  still_to_lower = 1.0 - eased((progress - crossing_share) / (1.0 - crossing_share))
  hanging = segment.lowered((F64(cable_row + 1) - segment.inner) * still_to_lower)
  hook = hanging.row_at(pose.stage.segment_columns / 2, pose.stage.segment_columns)
  for row in cable_row + 1..hook.ceil().to_int_clamped(0, picture.rows) {
    picture.put(target, row, '│', steel)
  }

  draw_trolley(edit picture, target)
  ink = if Angle.of(game.crane.angle) is none { color.bad } else { color.caution }
  draw_segment(edit picture, pose, hanging, ink)
}

fn eased(share: F64) -> F64 { share * share * (3.0 - 2.0 * share) }

fn last_trolley_column(pose: Pose, game: Game) -> Int {
  match game.last_release {
    none => pose.stage.columns / 2
    some(:fell(bank, _)) => middle_column(pose, bank, game.bridge.arm(bank).size())
    some(:fixed(bank)) => middle_column(pose, bank, game.bridge.arm(bank).size() - 1)
  }
}

fn draw_trolley(edit picture: Picture, column: Int) {
  picture.write(column - 1, cable_row, "▄█▄", color.caution)
}

fn draw_cableway(edit picture: Picture, pose: Pose) {
  stage = pose.stage
  picture.write(
    stage.left_edge - 2,
    cable_row,
    "─".repeat(stage.right_edge - stage.left_edge + 4),
    steel,
  )
  for bank in Bank.all {
    column = stage.column_from(bank, -3)
    picture.put(column, cable_row, if bank is :left { '╓' } else { '╖' }, steel)
    for row in cable_row + 1..stage.road_row { picture.put(column, row, '╫', steel) }
  }
}

fn draw_fall(edit picture: Picture, pose: Pose, segment: Segment, time: Duration) {
  falling = segment.lowered(1.3 * F64(picture.rows) * time.float_seconds().powi(2))
  river = pose.stage.river_row()
  if falling.inner < F64(river) { return draw_segment(edit picture, pose, falling, color.bad) }

  column = middle_column(pose, segment.bank, segment.index) - 3
  picture.write(column, river - 2, "° . ° .", color.plain)
  picture.write(column, river - 1, ` \\|// `, color.plain)
}
