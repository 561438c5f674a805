import ./color { rgb }
import ./players { place_straight, wait_for_swing }
import ./screens { Cell, cells_of }

fn picture_of(game: Game, support: ColorSupport = :true_color) -> List<List<Cell>> {
  var frame = Frame.new((80, 18))
  draw(edit frame, game, support)
  cells_of(frame)
}

fn is_deck(cell: Cell) -> Bool { cell.has_ink(rgb(0xf2622e)) or cell.has_ink(rgb(0xff9152)) }

test "arms that were fixed straight droop below the road, with the truck on top of them" {
  support = each(ColorSupport.all)
  var game = Game.new(:creek, 1)
  place_straight(edit game, 8)
  wait_for_swing(edit game)
  stage = Stage.new(80, 18, :creek)
  while game.joints_crossed() < 4 or game.phase_time < 2600ms { game.tick() }

  cells = picture_of(game, support)
  expect not cells[..stage.road_row].any(row => row.any(cell => is_deck(cell)))
  deck_row = cells.find_where(row => is_deck(row[40])) else panic("there's no deck")
  wheel_row = cells.find_where(row => row.any(cell => cell.glyph == '●')) else panic("no truck")
  expect stage.road_row < wheel_row < deck_row
  wheel = cells[wheel_row].find_last_where(cell => cell.glyph == '●') else panic("no wheel")
  expect is_deck(cells[wheel_row + 1][wheel]) or is_deck(cells[wheel_row + 2][wheel])
}

// The average over the picture, from 0 to 255.
fn brightness(cells: [List<Cell>]) -> Int {
  total = cells.sum(row => row.sum(cell => {
    shown = if cell.glyph == '█' { cell.style.color } else { cell.style.background }
    :rgb(red, green, blue) = shown else panic("the picture is drawn in 24-bit color")
    Int(red) + Int(green) + Int(blue)
  }))

  total / (3 * 80 * 18)
}

test "lightning is a thin bolt, and the screen never flashes" {
  var game = Game.new(:gorge, 1), bolts = 0
  var before = brightness(picture_of(game))
  while game.phase is not :over {
    for _ in 0..4 { game.tick() }  // The storm is redrawn every fourth tick.
    cells = picture_of(game)
    now = brightness(cells)
    expect (now - before).abs() <= 4
    before = now
    lit = cells.map(row => row.count(cell => cell.has_ink(rgb(0xffffaf))))
    expect lit.all(count => count <= 1)
    if lit.sum() > 0 { bolts += 1 }
  }

  expect bolts > 0
}
