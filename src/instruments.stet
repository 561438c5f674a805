// The lines above the picture, and the gauges below it that the player aims by.
import extra/tui { Frame }
import ./arm { Angle, max_angle }
import ./color { Rgb, on_board }
import ./crane { max_swing }
import ./game { Game }
import ./road { Road, legs }
import ./survey

pub const rows = 4

const gauge_column = 23
const note_width = 14

// The gauges for height and slope run to this many tolerances either way.
const gauge_tolerances = 4

const storm_warning = 15s

pub fn header_rows(road: Road?) -> Size {
  if road is none { 1 } else { 2 }
}

pub fn draw_header(edit frame: Frame, game: Game, road: Road? = none) {
  bridge = game.bridge
  frame.put(1, 0, bridge.site.title, on_board(color.plain, bold: true))

  needed = min(bridge.still_needed(), bridge.supply)
  supply = bridge.supply + (road?.earned() else 0)
  spare = supply - needed
  frame.put(18, 0, "Supply {supply} ", on_board(color.plain))
  frame.append("■".repeat(needed), on_board(color.caution))
  frame.append("□".repeat(spare) + " {spare} spare", on_board(color.muted))

  seconds = game.seconds_left()
  clock = "Storm in {seconds / 60}:{(seconds % 60).zero_pad(2)}"
  ink = if game.time_left() <= storm_warning { color.bad } else { color.plain }
  frame.put(frame.columns - clock.size - 1, 0, clock, on_board(ink, bold: true))
  if road is some(current) { draw_progress(edit frame, current) }
}

fn draw_progress(edit frame: Frame, road: Road) {
  frame.put(1, 1, "The Long Road", on_board(color.muted))
  frame.put(18, 1, "Leg {road.leg} of {legs}", on_board(color.plain))
  score = "Score {road.score}"
  frame.put(frame.columns - score.size - 1, 1, score, on_board(color.caution, bold: true))
}

// `is_steadying` says that it's too soon after a resume to let go.
pub fn draw(edit frame: Frame, game: Game, is_steadying: Bool) {
  (message, ink) = advice(game, is_steadying)
  frame.put(1, 0, message, on_board(ink))
  draw_angle(edit frame, game)

  gap = game.outlook().map(bridge => bridge.mismatch())
  limit = game.bridge.terms.tolerance
  draw_gap(edit frame, 2, "Height gap", "mm", gap?.height, limit.height)
  draw_gap(edit frame, 3, "Slope gap", "mm/m", gap?.slope, limit.slope)
}

fn advice(game: Game, is_steadying: Bool) -> (Text, Rgb) {
  bridge = game.bridge
  if game.phase is :swinging {
    if is_steadying {
      return ("Steady... Space works again in a moment.", color.caution)
    }

    if bridge.still_needed() == 1 {
      return ("Last segment! Fix it while both gaps are within tolerance.", color.caution)
    }

    bank = bridge.next_bank()
    progress = "Segment {bridge.arm(bank).size() + 1} of {bridge.full_size(bank)} on the {bank}."
    sag = survey.drawn_angle(bridge)
    return ("{progress} Aim high: this joint will sag by {sag} mm/m.", color.plain)
  }

  if game.phase is :over { return ("The crew has stopped work.", color.muted) }
  match game.last_release {
    none => ("The crane is ready with the first segment.", color.muted)
    some(:fell(_, _)) => ("Too steep for the bolts! That segment is in the river.", color.bad)
    some(:fixed(bank)) => ("Fixed. The {bank} arm takes the weight.", color.muted)
  }
}

fn draw_angle(edit frame: Frame, game: Game) {
  gauge = Gauge.new(frame, 1, max_swing)
  gauge.draw_track(edit frame, max_angle, ("─", color.muted), ("×", color.bad))
  frame.put(gauge.note_column(), 1, "bolts reach {max_angle}", on_board(color.muted))
  if game.phase is :swinging and game.bridge.terms.has_mark {
    gauge.put(edit frame, survey.best_angle(game.bridge), "▼", color.good)
  }

  angle = shown_angle(game)
  ink = if angle is some(value) and Angle.of(value) is none { color.bad } else { color.caution }
  gauge.draw_reading(edit frame, "Angle", "mm/m", angle, ink)
}

// The needle stays where it was let go until the next segment arrives.
fn shown_angle(game: Game) -> Int? {
  if game.phase is :swinging { return game.crane.angle }
  match try game.last_release {
    :fell(_, angle) => angle
    :fixed(bank) => Int(game.bridge.arm(bank).joints.last() else panic("a segment was fixed there"))
  }
}

fn draw_gap(edit frame: Frame, row: Int, title: Str, unit: Str, gap: Int?, limit: Int) {
  gauge = Gauge.new(frame, row, gauge_tolerances * limit)
  gauge.draw_track(edit frame, limit, ("═", color.good), ("─", color.muted))
  frame.put(gauge.note_column(), row, "tolerance ±{limit}", on_board(color.muted))
  ink = if gap is some(value) and value.abs() <= limit { color.good } else { color.bad }
  gauge.draw_reading(edit frame, title, unit, gap, ink)
}

// A scale on one row, from `-range` to `range`.
type Gauge { row: Int, width: Int, range: Int }

fn Gauge.new(frame: Frame, row: Int, range: Int) -> Gauge {
  Gauge { row, width: frame.columns - gauge_column - note_width - 2, range }
}

fn Gauge.note_column(self) -> Int { gauge_column + @width + 1 }

// In half cells. A value that's off the scale rests at its end.
fn Gauge.position(self, value: Int) -> Int {
  ((value + @range) * @width / @range).clamp(0, 2 * @width - 1)
}

fn Gauge.put(self, edit frame: Frame, value: Int, glyph: Str, ink: Rgb) {
  frame.put(gauge_column + @position(value) / 2, @row, glyph, on_board(ink))
}

fn Gauge.draw_track(self, edit frame: Frame, limit: Int, inside: (Str, Rgb), outside: (Str, Rgb)) {
  frame.put(gauge_column, @row, outside.0.repeat(@width), on_board(outside.1))
  cells = @position(limit) / 2 - @position(-limit) / 2 + 1
  @put(edit frame, -limit, inside.0.repeat(cells), inside.1)
}

fn Gauge.draw_reading(self, edit frame: Frame, title: Str, unit: Str, reading: Int?, ink: Rgb) {
  frame.put(1, @row, title, on_board(color.plain))
  value = reading else return
  frame.put(12, @row, "{signed(value).pad_start(5)} {unit}", on_board(ink, bold: true))
  @put(edit frame, value, if @position(value) % 2 == 0 { "▌" } else { "▐" }, ink)
}

pub fn signed(number: Int) -> Text {
  if number > 0 { "+{number}" } else { "{number}" }
}
