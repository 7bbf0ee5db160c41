// The keys that the tests type, where the bytes don't speak for themselves.

pub const up = "\x1b[A"
pub const down = "\x1b[B"
pub const next_page = "\x1b[C"
pub const previous_page = "\x1b[D"
pub const home = "\x1b[H"
pub const end = "\x1b[F"
pub const escape = "\x1b"

// Eight passes see off any lot, and Space does nothing once it has gone.
pub const eight_passes = "        "
pub const skip_lot = eight_passes + "\r"

// The keys that choose the player's nth basket, counting from 1.
pub fn choose(nth: Int) -> Text { home + down.repeat(nth - 1) }
