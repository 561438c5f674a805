// What the tests type.
pub const left = "\x1b[D"
pub const right = "\x1b[C"
pub const escape = "\x1b"

// Every key that the game knows, for the tests that generate them or try them all.
pub table Key | typed: Str {
  space       | " "
  enter       | "\r"
  p           | "p"
  r           | "r"
  left        | left
  right       | right
  escape      | escape
  q           | "q"
  y           | "y"
  n           | "n"
}
