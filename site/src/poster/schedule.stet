// Where she is at each time in a poster's loop, which is her whole journey with a pause at each
// end.
import ../art/short_loop
import ../rules/course { Course }
import ../rules/journey { Position, duration, settle_time, swing_time }
import ../rules/pace { Pace }
import ../rules/time_units { Microseconds }

const opening_pause: Microseconds = 1_000_000
const closing_pause: Microseconds = 5_000_000
const frame_time = swing_time.in_microseconds() / 5

pub data Schedule { course: read Course, pace: Pace }

// When she takes this one of the course's holds. For the first, it's when she sets out.
pub fn Schedule.time_of(self, hold: Int) -> Microseconds {
  claim Int(result) == 1_000_000 + hold * (if @pace == :hurried { 62_500 } else { 250_000 })

  opening_pause + hold * swing_time.in_microseconds() / @pace.speed
}

fn Schedule.end_of_bars(self) -> Microseconds { @time_of(@course.holds.size - 1) }

// This is a whole number of the demonstrations' loops, so that the poster repeats as one.
pub fn Schedule.running_time(self) -> Microseconds {
  spec needed = @time_of(@course.holds.size - 1) + 5_000_000
  claim result % 6_000_000 == 0 and needed <= result < needed + 6_000_000

  one_loop = short_loop.length.in_microseconds()
  steps_to_cover(@end_of_bars() + closing_pause, one_loop) * one_loop
}

pub fn Schedule.position_at(self, time: Microseconds) -> Position {
  // She keeps her pace between the two pauses, and her rest is timed by the clock at either pace.
  spec ending = @time_of(@course.holds.size - 1)
  claim if time <= 1_000_000 { result.progress == 0 }
  claim if 1_000_000 <= time <= ending {
    Int(result.progress) == Int(time - 1_000_000) * (if @pace == :hurried { 4 } else { 1 }) / 1000
      and result.rested == 0
  }

  claim if time >= ending {
    result.progress == duration(@course) and Int(result.rested) == Int(time - ending) / 1000
  }

  rest_begins = @end_of_bars()
  if time < opening_pause {
    return Position {
      progress: 0,
      rested: min((opening_pause - time).in_milliseconds(), settle_time),
    }
  }

  progress = min(((time - opening_pause) * @pace.speed).in_milliseconds(), duration(@course))
  Position { progress, rested: max(time - rest_begins, 0).in_milliseconds() }
}

// Where a viewer that can't animate shows her. She sways as she dangles, and a hurried loop may end
// at another point of that, so both posters use the end of the ordinary one.
pub fn Schedule.still_position(self) -> Position {
  ordinary = Schedule { ..self, pace: :usual }
  ordinary.position_at(ordinary.running_time())
}

// A frame falls on the start and the end of each swing, so a hand that's holding on is at the same
// spot in neighbouring frames, and can't drift off its rung between them.
pub fn Schedule.frame_times(self) -> List<Microseconds> {
  claim result[0] == 0 and result[result.size - 1] == @running_time()
  claim every i in 1..result.size { result[i - 1] < result[i] }

  // Her wait takes 20 frames, and each swing takes 5.
  claim every hold in 0..@course.holds.size { result[20 + 5 * hold] == @time_of(hold) }

  (ending, end) = (@end_of_bars(), @running_time())
  spaced(0, opening_pause, frame_time)
    + spaced(opening_pause, ending, frame_time / @pace.speed)
    + spaced(ending, end, frame_time)
    + [end]
}

// No hurry makes her skip a rung, or cuts off the ending.
pub proof fn frames_show_whole_journey(course: Course, pace: Pace) {
  spec schedule = Schedule { course, pace }
  spec times = schedule.frame_times()
  claim every hold in 0..course.holds.size {
    any time in times { schedule.position_at(time).progress == hold * swing_time }
  }

  spec last = schedule.position_at(times[times.size - 1])
  claim last.progress == duration(course) and last.rested >= 5000
}

pub fn short_frame_times() -> List<Microseconds> {
  end = short_loop.length.in_microseconds()
  spaced(0, end, frame_time) + [end]
}

// The times that are `step` apart from `start`, up to but not including `end`.
fn spaced(start: Microseconds, end: Microseconds, step: Microseconds) -> List<Microseconds> {
  List.filled_by(steps_to_cover(end - start, step), i => start + i * step)
}

fn steps_to_cover(time: Microseconds, step: Microseconds) -> Int { Int(time).ceil_div(Int(step)) }
