// What the tests type.
pub const left = "\x1b[D"
pub const right = "\x1b[C"
pub const escape = "\x1b"
