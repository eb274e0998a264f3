// Where she is at each time in a poster's loop, which is her whole journey with a pause at each
// end. These times are in microseconds, since a hurried swing takes 62.5 ms.
import ../art/sprite { loop_time }
import ../rules/course { Course }
import ../rules/journey { Position, duration, hurried_pace, settle_time, swing_time }
import ./svg { millisecond }

pub table Pace | speed: Int {
  usual        | 1
  hurried      | hurried_pace
}

pub const short_loop_time = loop_time * millisecond
const opening_pause = 1000 * millisecond
const closing_pause = 5000 * millisecond
const frame_time = swing_time * millisecond / 5

// When she takes this one of the course's holds. For the first, it's when she sets out.
pub fn time_of(hold: Int, pace: Pace) -> Int {
  opening_pause + hold * swing_time * millisecond / pace.speed
}

fn end_of_bars(course: Course, pace: Pace) -> Int { time_of(course.holds.size - 1, pace) }

// This is a whole number of the demonstrations' loops, so that the poster repeats as one.
pub fn running_time(course: Course, pace: Pace) -> Int {
  (end_of_bars(course, pace) + closing_pause).ceil_div(short_loop_time) * short_loop_time
}

pub fn position_at(course: Course, pace: Pace, time: Int) -> Position {
  if time < opening_pause {
    return Position { progress: 0, rested: min((opening_pause - time) / millisecond, settle_time) }
  }

  Position {
    progress: min((time - opening_pause) * pace.speed / millisecond, duration(course)),
    rested: max(time - end_of_bars(course, pace), 0) / millisecond,
  }
}

// Where a viewer that can't animate shows her. She sways as she dangles, and a hurried loop may end
// at another point of that, so both posters use the end of the ordinary one.
pub fn still_position(course: Course) -> Position {
  position_at(course, :usual, running_time(course, :usual))
}

// A frame falls on the start and the end of each swing, so a hand that's holding on is at the same
// spot in neighbouring frames, and can't drift off its rung between them.
pub fn frame_times(course: Course, pace: Pace) -> List<Int> {
  (landing, end) = (end_of_bars(course, pace), running_time(course, pace))
  spaced(0, opening_pause, frame_time)
    + spaced(opening_pause, landing, frame_time / pace.speed)
    + spaced(landing, end, frame_time)
    + [end]
}

pub fn short_frame_times() -> List<Int> {
  spaced(0, short_loop_time, frame_time) + [short_loop_time]
}

// The times that are `step` apart from `start`, up to but not including `end`.
fn spaced(start: Int, end: Int, step: Int) -> List<Int> {
  List.filled_by((end - start).ceil_div(step), i => start + i * step)
}
