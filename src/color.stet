// Colors, and the ones that mean the same thing all over the screen.
import extra/tui

pub data Rgb { red: u8, green: u8, blue: u8 }

pub fn rgb(hex: u32) -> Rgb {
  Rgb { red: u8.wrap(hex >> 16), green: u8.wrap(hex >> 8), blue: u8.wrap(hex) }
}

pub const board = rgb(0x121212)
pub const plain = rgb(0xeeeeee)
pub const muted = rgb(0x8a8a8a)
pub const good = rgb(0x5fff87)
pub const caution = rgb(0xffd700)
pub const bad = rgb(0xff5f5f)

// `share` goes from 0, for this color, to 1, for the other.
pub fn Rgb.toward(self, other: Rgb, share: F64) -> Rgb {
  Rgb {
    red: blend(@red, other.red, share),
    green: blend(@green, other.green, share),
    blue: blend(@blue, other.blue, share),
  }
}

fn blend(from: u8, to: u8, share: F64) -> u8 {
  u8((F64(from) + (F64(to) - F64(from)) * share).round().to_int_clamped(0, 255))
}

pub fn Rgb.for_terminal(self) -> tui.Color { :rgb(@red, @green, @blue) }

// The style of text on the dark board that holds the instruments.
pub fn on_board(ink: Rgb, bold: Bool = false) -> tui.Style {
  tui.Style { color: ink.for_terminal(), background: board.for_terminal(), bold }
}
