fn blank() -> Picture { Picture.new(1, 3, _ => color.board) }

fn glyphs(picture: Picture) -> List<Char> { picture.cells.map(cell => cell.glyph) }

test "a band's edges are placed to an eighth of a row" {
  var picture = blank()
  picture.band(0, 0.75, 2.125, color.good)
  expect glyphs(picture) == ['▂', '█', '▇']
  expect picture.cells.map(cell => cell.is_reversed) == [false, false, true]
}

test "a band that's cut off by the edge fills its cells, and one that's outside draws nothing" {
  var picture = blank()
  picture.band(0, -9.0, -5.0, color.good)
  picture.band(0, 3.0, 7.0, color.good)
  picture.band(each(-1, 1), 0.0, 3.0, color.good)
  expect picture == blank()
  picture.band(0, -9.5, 9.5, color.good)
  expect glyphs(picture) == ['█', '█', '█']
}

test "dots are placed to a quarter of a row" {
  var picture = blank()
  for height in [-0.1, 0.3, 2.9, 3.0] { picture.dot(0, height, color.good) }
  expect glyphs(picture) == ['⠒', ' ', '⣀']
}
