// What tests type, and how long they wait. This is written out apart from the game's own code.

pub const up = "\x1b[A"
pub const down = "\x1b[B"
pub const right = "\x1b[C"
pub const left = "\x1b[D"
pub const escape = "\x1b"

// Two minutes pass in each beat.
pub const beat = 60ms
