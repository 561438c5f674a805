// A grid of colored cells, in which a shape's top and bottom are placed to an eighth of a row.
//
// Anything solid is drawn with block characters and not just a background, so that it still shows
// on a terminal without colors.
import extra/tui { Frame, Style }
import ./color { Rgb }

// A cell that's filled from the bottom, by eighths.
const blocks: [Char; 9] = [' ', '▁', '▂', '▃', '▄', '▅', '▆', '▇', '█']

// Dots across a cell, in each quarter of it from the top.
const dots: [Char; 4] = ['⠉', '⠒', '⠤', '⣀']

// There are no blocks that fill from the top, so those are drawn reversed.
type Cell { glyph: Char = ' ', ink: Rgb = color.board, paper: Rgb, is_reversed: Bool = false }

// The color that shows around whatever is drawn over this cell next.
fn Cell.main_color(self) -> Rgb {
  eighths = blocks.find(@glyph) else return @paper
  if (eighths > 4) != @is_reversed { @ink } else { @paper }
}

pub type Picture { pub readonly columns: Size, pub readonly rows: Size, cells: List<Cell> }

pub fn Picture.new(columns: Size, rows: Size, backdrop: fn(Int) -> Rgb) -> Picture {
  var cells = List<Cell>()
  for row in 0..rows { cells.grow_by(columns, Cell { paper: backdrop(row) }) }
  Picture { columns, rows, cells }
}

fn Picture.cell(self, column: Int, row: Int) -> edit Cell? {
  if 0 <= column < @columns and 0 <= row < @rows { @cells[row * @columns + column] } else { none }
}

// Fills a column between two heights, given in rows from the top. A cell can't show both edges of a
// band, so a thin one is made a row thick.
pub fn Picture.band(edit self, column: Int, top: F64, bottom: F64, ink: Rgb) {
  first = (top * 8.0).round().to_int_clamped(-8, 8 * @rows)
  end = max((bottom * 8.0).round().to_int_clamped(0, 8 * @rows), first + 8)
  for row in first.floor_div(8)..end.ceil_div(8) {
    edit cell = @cell(column, row) else continue
    (gap_above, gap_below) = (first - 8 * row, 8 * (row + 1) - end)
    cell = if gap_above > 0 {
      Cell { glyph: blocks[8 - gap_above], ink, paper: cell.main_color() }
    } else if gap_below > 0 {
      Cell { glyph: blocks[gap_below], ink, paper: cell.main_color(), is_reversed: true }
    } else {
      Cell { glyph: '█', ink, paper: ink }
    }
  }
}

// Colors the cells of a column from `top` down, as a backdrop that isn't solid.
pub fn Picture.wash(edit self, column: Int, top: F64, ink: Rgb) {
  @band(column, top, F64(@rows), ink)
  for row in top.floor().to_int_clamped(0, @rows)..@rows {
    if edit @cell(column, row) is some(cell) and cell.glyph == '█' { cell.glyph = ' ' }
  }
}

pub fn Picture.tint(edit self, toward: Rgb, share: F64) {
  for edit cell in @cells {
    cell.ink = cell.ink.toward(toward, share)
    cell.paper = cell.paper.toward(toward, share)
  }
}

// Writes over what's there and keeps its background. A space leaves its cell alone.
pub fn Picture.write(edit self, column: Int, row: Int, text: Str, ink: Rgb) {
  for offset, glyph in text.char_list() {
    if glyph != ' ' { @put(column + offset, row, glyph, ink) }
  }
}

pub fn Picture.put(edit self, column: Int, row: Int, glyph: Char, ink: Rgb) {
  edit cell = @cell(column, row) else return
  cell = Cell { glyph, ink, paper: cell.main_color() }
}

// One column of a dotted line, at a height in rows from the top.
pub fn Picture.dot(edit self, column: Int, height: F64, ink: Rgb) {
  quarter = (height * 4.0).floor().to_int_clamped(-1, 4 * @rows)
  @put(column, quarter.floor_div(4), dots[quarter.floor_mod(4)], ink)
}

pub fn Picture.show(self, edit frame: Frame) {
  var glyph = ""
  for index, cell in @cells {
    glyph.clear()
    glyph.push_char(cell.glyph)
    style = Style {
      color: cell.ink.for_terminal(),
      background: cell.paper.for_terminal(),
      reverse: cell.is_reversed,
    }

    frame.put(index % @columns, index / @columns, glyph, style)
  }
}
