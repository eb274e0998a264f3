// Where she is at each time in a poster's loop, which is her whole journey with a pause at each
// end. These times are in microseconds, since a hurried swing takes 62.5 ms.
import ../art/sprite { loop_time }
import ../rules/course { Course }
import ../rules/journey { Position, duration, settle_time, swing_time }
import ../rules/pace { Pace }
import ./svg { millisecond }

pub const short_loop_time = loop_time * millisecond
const opening_pause = 1000 * millisecond
const closing_pause = 5000 * millisecond
const frame_time = swing_time * millisecond / 5

pub data Schedule { course: read Course, pace: Pace }

// When she takes this one of the course's holds. For the first, it's when she sets out.
pub fn Schedule.time_of(self, hold: Int) -> Int {
  claim result == 1_000_000 + hold * (if @pace == :hurried { 62_500 } else { 250_000 })

  opening_pause + hold * swing_time * millisecond / @pace.speed
}

fn Schedule.end_of_bars(self) -> Int { @time_of(@course.holds.size - 1) }

// This is a whole number of the demonstrations' loops, so that the poster repeats as one.
pub fn Schedule.running_time(self) -> Int {
  spec needed = @time_of(@course.holds.size - 1) + 5_000_000
  claim result % 6_000_000 == 0 and needed <= result < needed + 6_000_000

  (@end_of_bars() + closing_pause).ceil_div(short_loop_time) * short_loop_time
}

pub fn Schedule.position_at(self, time: Int) -> Position {
  // She keeps her pace between the two pauses, and her rest is timed by the clock at either pace.
  spec ending = @time_of(@course.holds.size - 1)
  claim if time <= 1_000_000 { result.progress == 0 }
  claim if 1_000_000 <= time <= ending {
    result.progress == (time - 1_000_000) * (if @pace == :hurried { 4 } else { 1 }) / 1000
      and result.rested == 0
  }

  claim if time >= ending {
    result.progress == duration(@course) and result.rested == (time - ending) / 1000
  }

  rest_begins = @end_of_bars()
  if time < opening_pause {
    return Position { progress: 0, rested: min((opening_pause - time) / millisecond, settle_time) }
  }

  progress = min((time - opening_pause) * @pace.speed / millisecond, duration(@course))
  Position { progress, rested: max(time - rest_begins, 0) / millisecond }
}

// Where a viewer that can't animate shows her. She sways as she dangles, and a hurried loop may end
// at another point of that, so both posters use the end of the ordinary one.
pub fn Schedule.still_position(self) -> Position {
  ordinary = Schedule { ..self, pace: :usual }
  ordinary.position_at(ordinary.running_time())
}

// A frame falls on the start and the end of each swing, so a hand that's holding on is at the same
// spot in neighbouring frames, and can't drift off its rung between them.
pub fn Schedule.frame_times(self) -> List<Int> {
  claim result[0] == 0 and result[result.size - 1] == @running_time()
  claim every i in 1..result.size { result[i - 1] < result[i] }

  // Her wait takes 20 frames, and each swing takes 5.
  claim every hold in 0..@course.holds.size { result[20 + 5 * hold] == @time_of(hold) }

  (ending, end) = (@end_of_bars(), @running_time())
  spaced(0, opening_pause, frame_time)
    + spaced(opening_pause, ending, frame_time / @pace.speed)
    + spaced(ending, end, frame_time)
    + [end]
}

// No hurry makes her skip a rung, or cuts off the ending.
pub proof fn frames_show_whole_journey(course: Course, pace: Pace) {
  spec schedule = Schedule { course, pace }
  spec times = schedule.frame_times()
  claim every hold in 0..course.holds.size {
    any time in times { schedule.position_at(time).progress == hold * swing_time }
  }

  spec last = schedule.position_at(times[times.size - 1])
  claim last.progress == duration(course) and last.rested >= 5000
}

pub fn short_frame_times() -> List<Int> {
  spaced(0, short_loop_time, frame_time) + [short_loop_time]
}

// The times that are `step` apart from `start`, up to but not including `end`.
fn spaced(start: Int, end: Int, step: Int) -> List<Int> {
  List.filled_by((end - start).ceil_div(step), i => start + i * step)
}
