// Each unit of time is a type, so one can't be mistaken for the other. A Duration would do for
// both, but its sums stop at a limit, and the claims about her pace need exact ones.

// Her journey and the short loop are timed in these.
pub type Milliseconds = distinct Int

// A poster's frames are timed in these, since a hurried swing takes 62.5 ms.
pub type Microseconds = distinct Int

pub fn Milliseconds.in_microseconds(self) -> Microseconds { Microseconds(Int(self) * 1000) }

// Any fraction is dropped.
pub fn Microseconds.in_milliseconds(self) -> Milliseconds { Milliseconds(Int(self) / 1000) }

expect Milliseconds(250).in_microseconds() == 250_000
expect Microseconds(62_500).in_milliseconds() == 62
