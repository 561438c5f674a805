import ./players {
  creek_game, place_near, place_well, wait_for_angle, wait_for_swing, wait_until_near,
}
import ./screens { Cell, cells_of, number_after }
import ./site { Site, tolerance }

type Width = Int where 76 <= it <= 250

fn panel(game: Game, columns: Int = 80) -> Frame {
  var frame = Frame.new((columns, rows))
  draw(edit frame, game, is_steadying: false)
  frame
}

fn needle_column(cells: [Cell]) -> Int? { cells.find_where(cell => cell.glyph is '▌' | '▐') }

// Whether a column is where `value` belongs on a scale from `-range` at the left to `range`.
fn is_at(column: Int?, value: Int, range: Int, columns: Int) -> Bool {
  (first, width) = (23.0, F64(columns - 39))
  share = F64(value.clamp(-range, range) + range) / F64(2 * range)
  column is some(found) and (F64(found) + 0.5 - first - share * width).abs() <= 0.501
}

test "each site shows its own tolerances" {
  (site, height, slope) = each(
    (Site.creek, 150, 20),
    (Site.falls, 120, 16),
    (Site.canyon, 100, 14),
    (Site.gulch, 80, 12),
    (Site.gorge, 60, 10),
  )

  text = panel(Game.new(site, 1), 76).text()
  expect text.lines()[2].ends_with("tolerance ±{height}")
  expect text.lines()[3].ends_with("tolerance ±{slope}")
}

test "at every site, the last press closes the bridge exactly when the gauges say that it will" {
  site = each(Site.all)
  var game = Game.new(site, each(1, 2)), outcomes = Set<Bool>()
  place_well(edit game, site.span - 1)
  wait_for_swing(edit game)
  for _ in 0..250 {
    frame = panel(game)
    (text, cells) = (frame.text(), cells_of(frame))
    var pressed = copy game, looks_closed = true
    pressed.release()
    for (row, title) in [(2, "Height gap"), (3, "Slope gap")] {
      limit = number_after(text.lines()[row], "±") else panic("no tolerance is shown")
      is_within = number_after(text, title) is some(gap) and gap.abs() <= limit
      expect (needle_column(cells[row]) is some(at) and cells[row][at].has_ink(color.good))
        == is_within
      looks_closed = looks_closed and is_within
    }

    expect (pressed.bridge.status() is :closed) == looks_closed
    outcomes.add(looks_closed)
    game.tick()
  }

  expect outcomes.size == 2
}

// The first joint is 10 mm/m too high, and 20 m from the middle.
test "a left arm that's too high shows as positive, with its needles to the right" {
  var game = creek_game([42])
  wait_for_angle(edit game, 32, margin: 0)
  text = panel(game).text()
  expect text.lines()[0]
    == " Segment 1 of 4 on the right. Aim high: this joint will sag by 32 mm/m."
  expect text.lines()[1..] == [
    " Angle        +32 mm/m ×××××──────────────────────▐▼───────××××× bolts reach 65",
    " Height gap  +200 mm   ───────────────═══════════─▌───────────── tolerance ±150",
    " Slope gap    +10 mm/m ───────────────════════▌══─────────────── tolerance ±20",
  ]
}

test "the figures, the needles and the mark agree with the game, in a window of any width" (
  site: Site,
  seed: u64,
  angles: [Angle; 14],
  placed: u8,
  columns: Width,
) {
  var game = Game.new(site, seed)
  count = placed % site.span
  place_near(edit game, angles[..count])
  wait_until_near(edit game, angles[count])
  if game.ending() == :storm { return }  // Nothing is swinging any more.

  frame = panel(game, columns)
  (text, cells) = (frame.text(), cells_of(frame))
  angle = game.crane.angle
  gap = survey.forecast(game.bridge, Angle(angle)).mismatch()
  limit = tolerance(site)
  expect number_after(text, "Angle ") == angle
  expect number_after(text, "Height gap ") == gap.height
  expect number_after(text, "Slope gap ") == gap.slope
  expect is_at(needle_column(cells[1]), angle, 90, columns)
  expect is_at(needle_column(cells[2]), gap.height, 4 * limit.height, columns)
  expect is_at(needle_column(cells[3]), gap.slope, 4 * limit.slope, columns)

  // The needle hides the mark when it reaches it.
  mark = cells[1].find_where(cell => cell.glyph == '▼') else needle_column(cells[1])
  if site.has_mark {
    expect is_at(mark, survey.best_angle(game.bridge), 90, columns)
  }
}

test "the safe part of each track ends at its limit" {
  (site, columns) = (each(Site.all), each(76, 80, 133))
  var game = Game.new(site, 1)
  wait_for_angle(edit game, 75, margin: 2)  // The needles are out of the way here.
  cells = cells_of(panel(game, columns))
  limit = tolerance(site)
  for (row, glyph, end, range) in [
    (1, '─', 65, 90),
    (2, '═', limit.height, 4 * limit.height),
    (3, '═', limit.slope, 4 * limit.slope),
  ] {
    expect is_at(cells[row].find_where(cell => cell.glyph == glyph), -end, range, columns)
    expect is_at(cells[row].find_last_where(cell => cell.glyph == glyph), end, range, columns)
  }
}

test "the needle is red, and no gaps are shown, exactly when a press would drop the segment" {
  var game = Game.new(:canyon, 1), outcomes = Set<Bool>()
  wait_for_swing(edit game)
  for _ in 0..400 {
    frame = panel(game)
    cells = cells_of(frame)[1]
    var pressed = copy game
    pressed.release()
    falls = pressed.bridge.lost == 1
    expect needle_column(cells) is some(at) and cells[at].has_ink(color.bad) == falls
    expect (number_after(frame.text(), "Height gap") is none) == falls
    outcomes.add(falls)
    game.tick()
  }

  expect outcomes.size == 2
}

test "the header has each site's supply, and counts its storm down to zero" {
  (site, start, seconds) = each(
    (Site.creek, "Supply 12 ■■■■■■■■□□□□ 4 spare", 75),
    (Site.falls, "Supply 14 ■■■■■■■■■■■□□□ 3 spare", 70),
    (Site.canyon, "Supply 13 ■■■■■■■■■■□□□ 3 spare", 60),
    (Site.gulch, "Supply 15 ■■■■■■■■■■■■■□□ 2 spare", 60),
    (Site.gorge, "Supply 15 ■■■■■■■■■■■■■■□ 1 spare", 55),
  )

  var game = Game.new(site, 1)
  for left in reverse 0..=seconds {
    var frame = Frame.new((76, 1))
    draw_header(edit frame, game)
    expect frame.text().contains(site.title) and frame.text().contains(start)
    expect frame.text().contains("Storm in {left / 60}:{(left % 60).zero_pad(2)}")
    expect (game.phase is :over) == (left == 0)
    for _ in 0..40 { game.tick() }
  }
}

test "a height gap of five digits doesn't run into its title" {
  var game = Game.new(:gorge, 1)
  place_near(edit game, [-65, 65, -65, 65, -65, 65, -65, 65])
  expect panel(game).text().lines()[2].starts_with(" Height gap -1")
}
