// Reads a frame as a player would, for the tests of the modules that draw.
import extra/tui { Frame, Style }
import ./color { Rgb }

// The messages that several files look for.
pub const steady_advice = "Steady... Space works again in a moment."
pub const question = "Abandon the road? You can't come back to it."
pub const warning = "Records aren't being saved."
pub const farewell = "meet-in-the-middle: your new records weren't saved."

pub data Cell { glyph: Char, style: Style }

pub fn Cell.has_ink(self, ink: Rgb) -> Bool { @style.color == ink.for_terminal() }

// The cells of each row, without the blank ones at its end.
pub fn cells_of(frame: Frame) -> List<List<Cell>> {
  frame.runs().map(runs => runs.flat_map(run => {
    run.text.char_list().map(glyph => Cell { glyph, style: run.style })
  }))
}

// The number that comes right after `title`, apart from any spaces.
pub fn number_after(text: Str, title: Str) -> Int? {
  rest = (try text.cut_text(title).1).trim_start()
  size = rest.bytes.find_where(byte => byte is not '0'..='9' | '+' | '-') else rest.size
  rest[..size].to_int()
}
