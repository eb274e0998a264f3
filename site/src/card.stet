// What's on the card, and everything that follows from it.
import ./art/map
import ./rules/chart { Chart }
import ./rules/course { Course }
import ./rules/crossing { Crossing }
import ./rules/message { read_typing }

pub var crossing = Crossing(:north_america, :europe)
pub var typed = "On my way"

pub live reading = read_typing(@typed)
pub live chart = Chart(@crossing)
pub live course = Course(@chart, @reading.message)
pub live frame = map.framing(@chart, @course)

pub fn write(text: Str) { @typed = text }

pub fn choose(chosen: Crossing) { @crossing = chosen }
