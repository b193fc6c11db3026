// What tests type, and how long they wait. This is written out apart from the game's own code.
import unix

pub const up = "\x1b[A"
pub const down = "\x1b[B"
pub const right = "\x1b[C"
pub const left = "\x1b[D"
pub const escape = "\x1b"

pub const beat = 60ms

// Returns when an unpaused reign is this many minutes old. Two minutes pass in each beat, and this
// is halfway between two beats.
pub fn time_of(minute: Int) -> Duration { beat * (minute / 2) + beat / 2 }

// The ways to leave a reign that save it. Each is either typed or sent.
pub table Leaving | keys: Str | signal: unix.SignalKind? {
  quit            | "qy"      | none
  control_c       | "\x03"    | none
  terminate       | ""        | :term
  hang_up         | ""        | :hup
}
