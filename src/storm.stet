// Draws the storm, which rolls in from the right and fills the sky as its time runs out.
import ./color { rgb }
import ./landscape { rolling, scatter }
import ./picture { Picture }
import ./stage { Stage }

const gloom = rgb(0x0c0f16)
const cloud = rgb(0x4a5060)
const low_cloud = rgb(0x2b2f3b)
const rain = rgb(0x8fa3bf)
const lightning = rgb(0xffffaf)

// Clouds and rain move in steps of this long, to keep down what's sent to the terminal.
const step_time = 100ms

// Lightning is one thin bolt every few seconds. The sky never flashes.
const steps_between_bolts = 37
const wind_for_lightning = 0.6

// It darkens in steps, since each one changes every cell.
pub fn darken(edit picture: Picture, wind: F64) {
  picture.tint(gloom, 0.55 * (wind * 25.0).floor() / 25.0)
}

// `wind` goes from 0 at the start to 1 when the storm arrives.
pub fn draw(edit picture: Picture, stage: Stage, wind: F64, time: Duration) {
  step = time.ms() / step_time.ms()
  if wind > wind_for_lightning and step % steps_between_bolts < 3 {
    draw_bolt(edit picture, stage, step / steps_between_bolts)
  }

  for column in 0..stage.columns {
    strength = strength_at(F64(column) / F64(stage.columns), wind)
    if strength <= 0.0 { continue }

    for row in 0..stage.river_row() {
      if F64(scatter(column + row, row - step) % 1000) < 90.0 * strength * wind {
        picture.put(column, row, '/', rain)
      }
    }

    along = 80.0 * F64(column) / F64(stage.columns) + 0.1 * F64(step)
    depth = strength.sqrt() * F64(stage.rows) / 6.0
    picture.band(column, -1.0, depth * (1.2 + 0.35 * rolling(along * 0.3)), cloud)
    picture.band(column, -1.0, depth * (0.55 + 0.25 * rolling(along * 0.22 + 9.0)), low_cloud)
  }
}

// From 0 ahead of the storm's front to 1 well behind it. `across` is a share of the picture's
// width.
fn strength_at(across: F64, wind: F64) -> F64 {
  front = 0.9 - 1.2 * wind
  ((across - front) / 0.3).clamp(0.0, 1.0)
}

// It strikes the far hills, in the half of the sky that the clouds have covered.
fn draw_bolt(edit picture: Picture, stage: Stage, bolt: Int) {
  var column = stage.columns / 2 + scatter(bolt, 1) % (stage.columns / 2)
  for row in 0..stage.road_row {
    goes_left = scatter(bolt, row) % 3 != 0
    if goes_left { column -= 1 }
    picture.put(column, row, if goes_left { '▞' } else { '▚' }, lightning)
    if not goes_left { column += 1 }
  }
}

test "the storm starts at the right edge, and covers the sky when it arrives" {
  expect strength_at(0.85, 0.0) == 0.0 and strength_at(0.99, 0.0) > 0.0
  expect strength_at(0.1, 0.5) == 0.0 and strength_at(0.7, 0.5) == 1.0
  expect strength_at(0.01, 1.0) == 1.0
}
