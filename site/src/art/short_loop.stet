// The whale and the demonstrations go round one short loop, whatever she's doing. Each is drawn
// from a `phase`, which goes from 0 to 1 in that time.
import ../rules/time_units { Milliseconds }

pub const length: Milliseconds = 6000

// This is the moment that says the most, for when nothing may move.
pub const still_time: Milliseconds = 3800

pub fn phase_at(time: Milliseconds) -> F64 { F64(time) / F64(length) }
