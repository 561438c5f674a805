import extra/tui { Frame }
import ./bridge { Bridge }
import ./players { creek_game, place_near, wait_for_angle, wait_for_swing, wait_until_near }
import ./samples { level_creek }
import ./screens { Cell, cells_of }
import ./site { Site }
import ./survey
import ./stage { Stage }

fn pose_of(game: Game) -> Pose { Pose.new(game, Stage.new(100, 24, game.bridge.site)) }

// What `draw` puts on an empty picture.
fn drawn(draw: fn(edit Picture)) -> List<List<Cell>> {
  var picture = Picture.new(100, 24, _ => color.board), frame = Frame.new((100, 24))
  draw(edit picture)
  picture.show(edit frame)
  cells_of(frame)
}

// How far down a column the first block or dot of this color is, in rows. For a swinging segment it
// looks below the trolley, which has the same color.
fn top_of(cells: [List<Cell>], column: Int, ink: Rgb) -> F64? {
  for row, line in cells {
    cell = line.get(column) else continue
    if (row <= cable_row and ink == color.caution) or not cell.has_ink(ink) { continue }
    if "▁▂▃▄▅▆▇█".char_list().find(cell.glyph) is some(index) {
      return if cell.style.reverse { F64(row) } else { F64(row + 1) - F64(index + 1) / 8.0 }
    }

    if "⠉⠒⠤⣀".char_list().find(cell.glyph) is some(index) {
      return F64(row) + (F64(index) + 0.5) / 4.0
    }
  }

  none
}

// Whether the segment that's `index` places out runs straight between these heights, in every
// column where it's within the picture.
fn is_drawn(
  cells: [List<Cell>],
  pose: Pose,
  bank: Bank,
  index: Int,
  ends: (Int, Int),
  ink: Rgb,
) -> Bool {
  width = pose.stage.segment_columns
  for offset in 0..width {
    out = index * width + offset
    column = if bank is :left {
      pose.stage.left_edge + out
    } else {
      pose.stage.right_edge - 1 - out
    }

    row = pose.row_of(F64(ends.0) + F64(ends.1 - ends.0) * (F64(offset) + 0.5) / F64(width))
    if not 2.0 <= row <= 23.0 { continue }
    top = top_of(cells, column, ink) else return false
    if (top - row).abs() > 0.13 { return false }
  }

  true
}

fn ends_of(bridge: Bridge, bank: Bank, index: Int) -> (Int, Int) {
  built = bridge.arm(bank)
  (built.point(index, built.size()).height, built.point(index + 1, built.size()).height)
}

test "arms that are aimed high stand above the road, and their load brings them down to it" {
  var tops = List<F64>()
  bank = each(Bank.all)
  for count in [4, 6, 8] {
    var game = creek_game(level_creek[..count])
    wait_for_swing(edit game)
    pose = pose_of(game)
    cells = drawn((edit picture) => draw_arms(edit picture, pose))
    top = top_of(cells, middle_column(pose, bank, 1), paints[1]) else panic("there's no arm")
    tops.push(top - F64(pose.stage.road_row))
  }

  expect tops[0] < tops[1] < tops[2] and tops[2] == 0.0
}

test "the arms, the forecast and the swinging segment are drawn where they are" (
  site: Site,
  seed: u64,
  angles: [Angle; 14],
  placed: u8,
) {
  expect_drawn_in_place(site, seed, angles, placed % site.span)
}

// One of its dots belongs exactly on the line between the cable's row and the next.
test "a forecast that rises to the cable is drawn where it is" {
  expect_drawn_in_place(:falls, 0, [60, 56, 60, 59, 60, 59, 60, 60, 60], 8)
}

fn expect_drawn_in_place(site: Site, seed: u64, angles: [Angle], count: Size) {
  var game = Game.new(site, seed)
  place_near(edit game, angles[..count])
  wait_until_near(edit game, angles[count])
  if game.ending() == :storm { return }  // Nothing is swinging any more.

  pose = pose_of(game)
  arms = drawn((edit picture) => draw_arms(edit picture, pose))
  dots = drawn((edit picture) => draw_forecast(edit picture, pose, game))
  outlook = survey.forecast(game.bridge, Angle(game.crane.angle))
  dot_ink = if outlook.status() is :closed { color.good } else { color.plain }
  for bank in Bank.all {
    for index in 0..game.bridge.arm(bank).size() {
      expect is_drawn(arms, pose, bank, index, ends_of(game.bridge, bank, index), paints[index % 2])
    }

    for index in 0..outlook.arm(bank).size() {
      expect is_drawn(dots, pose, bank, index, ends_of(outlook, bank, index), dot_ink)
    }
  }

  // The swinging segment is where it would be once it's fixed, before its weight tells.
  bank = game.bridge.next_bank()
  held = game.bridge.arm(bank)
  tip = held.tip()
  ends = (tip.height, tip.height + 5 * (tip.slope + game.crane.angle))
  hanging = drawn((edit picture) => draw_crane(edit picture, pose, game))
  expect is_drawn(hanging, pose, bank, held.size(), ends, color.caution)
}

test "the dots are green when the bridge is heading to close" {
  (angle, ink) = each((32, color.good), (0, color.plain))
  var game = Game.new(:creek, 1)
  wait_for_angle(edit game, angle)
  pose = pose_of(game)
  dots = drawn((edit picture) => draw_forecast(edit picture, pose, game))
  expect top_of(dots, pose.stage.left_edge, ink) is not none
}

test "a segment that's too steep turns red, and falls to the river if it's let go" {
  var game = Game.new(:creek, 1), tops = List<F64>(), has_splashed = false
  wait_for_angle(edit game, 72)
  for step in 0..44 {
    pose = pose_of(game)
    cells = drawn((edit picture) => draw_crane(edit picture, pose, game))
    if top_of(cells, pose.stage.left_edge, color.bad) is some(top) { tops.push(top) }
    has_splashed = cells[pose.stage.river_row() - 1].any(cell => cell.glyph == '|')
    if step == 0 { game.release() } else { game.tick() }
  }

  expect tops.size > 10 and tops.is_sorted() and has_splashed
}
