// Colors, and the ones that mean the same thing all over the screen.
import extra/tui

pub data Rgb { red: u8, green: u8, blue: u8 }

pub fn rgb(hex: u32) -> Rgb {
  Rgb { red: u8.wrap(hex >> 16), green: u8.wrap(hex >> 8), blue: u8.wrap(hex) }
}

pub const board = rgb(0x121212)
pub const plain = rgb(0xeeeeee)
pub const muted = rgb(0x8a8a8a)
pub const good = rgb(0x5fff87)
pub const caution = rgb(0xffd700)
pub const bad = rgb(0xff5f5f)
pub const survey = rgb(0x87ffff)

pub fn Rgb.for_terminal(self) -> tui.Color { :rgb(@red, @green, @blue) }

// The style of text on the dark board that holds the instruments.
pub fn on_board(ink: Rgb, bold: Bool = false) -> tui.Style {
  tui.Style { color: ink.for_terminal(), background: board.for_terminal(), bold }
}
