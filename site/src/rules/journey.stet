// How far she has got, and which rungs have come up out of the sea.
import ./course { Bar, Course, hold_after }
import ./pace { Pace, times_as_fast }
import ./time_units { Milliseconds }

pub const swing_time: Milliseconds = 250
pub const rise_time: Milliseconds = 600

// How long she takes to lower her free hand at the end of the bars, or to raise it again.
pub const settle_time: Milliseconds = 400

// Letters that are added together come up this far apart.
const rise_stagger: Milliseconds = 60

pub data Position {
  progress: Milliseconds,    // How long she has been swinging, at her usual pace.
  rested: Milliseconds = 0,  // How long she has been at the end of the bars.
}

// The hold that she's hanging from. Her other hand is on its way from the one before to the next.
pub fn Position.hold(self) -> Int { @progress / swing_time }

pub fn duration(course: Course) -> Milliseconds { (course.holds.size - 1) * swing_time }

pub type Stage = waiting | swinging | dangling | arrived

// Which of its two endings a message gets. An empty one counts as too short, though she never sets
// out on it.
pub fn ending(course: Course) -> Stage {
  if course.reaches_land() { :arrived } else { :dangling }
}

// Whatever depends on her having arrived, or on her dangling, asks this.
pub fn Position.stage(self, course: Course) -> Stage {
  require 0 <= @progress <= duration(course)

  claim (result == :arrived) == (course.reaches_land() and @hold() == course.holds.size - 1)
  claim (result == :dangling)
    == (not course.reaches_land() and course.legs.size > 0 and @hold() == course.holds.size - 1)

  if @progress < duration(course) { return :swinging }
  if ending(course) == :dangling and course.legs.is_empty() { :waiting } else { ending(course) }
}

// How much of a bar her leading hand has passed, from 0 to 1.
pub fn part_crossed(bar: Bar, progress: Milliseconds) -> F64 {
  time = progress - bar.first_hold * swing_time
  (swings, last) = (time / swing_time, bar.stops.size - 1)
  if time <= 0 { return 0.0 }
  if swings >= last { return 1.0 }

  (from, to) = (bar.stops[swings], bar.stops[swings + 1])
  (from + (to - from) * F64(time % swing_time) / F64(swing_time)) / bar.stops[last]
}

pub type Journey {
  pub readonly position: Position,
  pub readonly clock: Milliseconds,
  pub readonly risen_at: List<Milliseconds>,  // When each of the course's holds is in place.
}
  // She's never beyond either end of the bars.
  claim 0 <= @position.progress <= (@risen_at.size - 1) * swing_time
  // She never holds or reaches for a rung that's still on its way up.
  claim every i in 0..@risen_at.size {
    if (i - 1) * swing_time < @position.progress { @risen_at[i] <= @clock }
  }
  // However long she has dangled, she's ready within 0.4 s of there being more bars.
  claim @position.rested >= 0
  claim if @position.progress < (@risen_at.size - 1) * swing_time { @position.rested <= 400 }
  // No rung stays under water for good.
  claim @clock >= 0 and every time in @risen_at { time <= @clock + 6000 }

// Each hold rises with its letter, which is drawn at the height of its last hold.
pub spec fn Journey.is_along(self, course: Course) -> Bool {
  @risen_at.size == course.holds.size and every i in 0..course.legs.size {
    every hold in hold_after(course.legs, i) + 1..=course.legs[i].last_hold {
      @risen_at[hold] == @risen_at[course.legs[i].last_hold]
    }
  }
}

// She's at the departure gate, and all of the letters are about to rise.
pub fn Journey.new(course: Course) -> Journey {
  claim result.is_along(course) and result.position.progress == 0

  position = Position { progress: 0, rested: settle_time }
  Journey { position, clock: 0, risen_at: timetable(course, []) }
}

// The message has changed. The letters before the change stay up, and she stays where she is if
// she's on one of those. Otherwise she's put back on the last of them.
pub fn Journey.rebuilt(self, before: Course, after: Course) -> Journey {
  proved require @is_along(before)

  claim result.is_along(after)
  claim is_carried_over(@position.progress, before, result.position.progress, after)

  // An edit never takes her over a letter that's new.
  claim result.position.progress <= time_to_cross(after, shared_letters(before, after))

  kept = shared_letters(before, after)
  risen_at = timetable(after, before.legs[..kept].map(leg => @risen_at[leg.last_hold] - @clock))
  var journey = Journey { position: Position { progress: 0 }, clock: 0, risen_at }
  (progress, letters) = carried_over(@position.progress, before, after)
  proof holds_are_up(journey, after, letters)
  journey.move_to(progress)
  prove journey.position.progress == progress
  if journey.position.progress % swing_time == 0 {
    journey.position.rested = min(@position.rested, settle_time)
  }

  journey
}

// Where an edit leaves her: at the gate if she hadn't set out, or as far from her letter's end as
// she was if that letter is kept, or else at the end of the last one that is.
pub spec fn is_carried_over(
  was: Milliseconds,
  before: Course,
  now: Milliseconds,
  after: Course,
) -> Bool {
  kept = shared_letters(before, after)
  if was == 0 { return now == 0 }
  if was > time_to_cross(before, kept) { return now == time_to_cross(after, kept) }

  any i in 0..kept {
    to_go = time_to_cross(before, i + 1) - was
    time_to_cross(before, i) < was
      and to_go >= 0
      and now == max(time_to_cross(after, i + 1) - to_go, time_to_cross(after, i))
  }
}

// Her progress once she has crossed this many letters.
pub spec fn time_to_cross(course: Course, letters: Int) -> Milliseconds {
  hold_after(course.legs, letters) * swing_time
}

// How many letters there are before the first that differs.
fn shared_letters(before: Course, after: Course) -> Size {
  claim result <= before.legs.size and result <= after.legs.size
  claim every i in 0..result { before.legs[i].place.letter == after.legs[i].place.letter }
  claim if result < before.legs.size and result < after.legs.size {
    before.legs[result].place.letter != after.legs[result].place.letter
  }

  most = min(before.legs.size, after.legs.size)
  for i in 0..most {
    if before.legs[i].place.letter != after.legs[i].place.letter { return i }
  }

  most
}

// A link can change its length when the route bends, so her place is counted from her letter's end.
// This also returns how many letters she has reached.
fn carried_over(progress: Milliseconds, before: Course, after: Course) -> (Milliseconds, Size) {
  require progress >= 0

  claim is_carried_over(progress, before, result.0, after)
  claim result.1 <= shared_letters(before, after)
    and 0 <= result.0 <= time_to_cross(after, result.1)
  claim every i in 0..result.1 { time_to_cross(before, i) < progress }

  if progress == 0 { return (0, 0) }

  kept = shared_letters(before, after)
  var start: Milliseconds = 0
  for i in 0..kept {
    invariant start == time_to_cross(after, i) and progress > time_to_cross(before, i)

    end = after.legs[i].last_hold * swing_time
    to_go = before.legs[i].last_hold * swing_time - progress
    if to_go >= 0 { return (max(end - to_go, start), i + 1) }
    start = end
  }

  (start, kept)
}

// When each hold will be in place, given the times of the letters that have already begun to rise.
fn timetable(course: Course, begun: [Milliseconds]) -> List<Milliseconds> {
  claim result.size == course.holds.size and result[0] == 0
  claim if every time in begun { time <= 6000 } {
    every time in result { time <= 6000 }
  }

  claim every i in 0..course.legs.size {
    every hold in hold_after(course.legs, i) + 1..=course.legs[i].last_hold {
      result[hold] == rise_of(i, begun)
    }
  }

  var times: List<Milliseconds> = [0], leg = 0
  for hold in 1..course.holds.size {
    invariant times.size == hold and 0 <= leg and (leg == 0 or leg < course.legs.size)
    invariant every i in 0..leg { course.legs[i].last_hold < hold }
    invariant if leg + 1 < course.legs.size { hold <= course.legs[leg].last_hold + 1 }
    invariant every i in 0..min(leg + 1, course.legs.size) {
      every done in hold_after(course.legs, i) + 1..min(course.legs[i].last_hold + 1, hold) {
        times[done] == rise_of(i, begun)
      }
    }

    if leg + 1 < course.legs.size and hold > course.legs[leg].last_hold { leg += 1 }
    times.push(rise_of(leg, begun))
  }

  times
}

fn rise_of(leg: Int, begun: [Milliseconds]) -> Milliseconds {
  begun.get(leg) else (rise_time + (leg - begun.size) * rise_stagger)
}

// Puts her as near to this progress as the rungs that are up allow.
pub fn Journey.move_to(edit self, progress: Milliseconds) {
  claim @risen_at == old @risen_at and @clock == old @clock
  claim @position.progress <= max(progress, 0)
  claim if progress >= old @position.progress { @position.progress >= old @position.progress }
  claim if @is_built() { @position.progress == min(max(progress, 0), @end()) }
  claim if @position.progress < min(progress, @end()) {
    @position.progress % swing_time == 0 and @risen_at[@position.hold() + 1] > @clock
  }

  in_place = @risen_at.find_where(time => time > @clock) else @risen_at.size
  @position = Position { progress: min(max(progress, 0), (in_place - 1) * swing_time) }
}

// Lets time pass. With no pace the letters go on rising, but she keeps still.
pub fn Journey.advance(edit self, elapsed: Milliseconds, pace: Pace?) {
  require elapsed >= 0

  spec stride = elapsed * times_as_fast(pace)
  claim @risen_at == old @risen_at and @clock == old @clock + elapsed
  claim old @position.progress <= @position.progress <= old @position.progress + stride
  claim if old @position.progress < @end() {
    @position.rested == max(old @position.rested - stride, 0)
  }

  // Once the letters are up and her hand is ready, only the end of the bars stops her.
  claim if @is_built() and old @position.rested == 0 {
    @position.progress == min(old @position.progress + stride, @end())
  }

  @clock += elapsed
  step = elapsed * (pace?.speed else 0)
  if @is_at_end() {
    @position.rested += min(step, elapsed)
  } else if @position.rested > 0 {
    @position.rested = max(@position.rested - step, 0)
  } else {
    @move_to(@position.progress + step)
  }
}

// Skips to long after the end, for someone who'd rather not see things move.
pub fn Journey.finish(edit self) {
  claim @risen_at == old @risen_at
  claim @position.progress == @end() and @is_built()

  @clock = max(@clock, @risen_at.max() else 0)
  @move_to(@end())
  @position.rested = 60_000
}

// How far out of the sea a hold is, from 0 to 1.
pub fn Journey.height_of(self, hold: Int) -> F64 {
  1.0 - F64(min(max(@risen_at[hold] - @clock, 0), rise_time)) / F64(rise_time)
}

fn Journey.end(self) -> Milliseconds { (@risen_at.size - 1) * swing_time }

fn Journey.is_at_end(self) -> Bool { @position.progress == @end() }

pub spec fn Journey.is_built(self) -> Bool {
  every time in @risen_at { time <= @clock }
}

pub proof fn reached_letters_are_up(journey: Journey, course: Course) {
  require journey.is_along(course)

  claim every i in 0..course.legs.size {
    if time_to_cross(course, i) < journey.position.progress {
      journey.risen_at[hold_after(course.legs, i) + 1] <= journey.clock
        and journey.risen_at[course.legs[i].last_hold] <= journey.clock
    }
  }
}

// If the first letters are up, so is every hold as far as the end of them.
proof fn holds_are_up(journey: Journey, course: Course, letters: Int) {
  require journey.is_along(course), 0 <= letters <= course.legs.size
  require every i in 0..letters { journey.risen_at[course.legs[i].last_hold] <= journey.clock }

  claim every hold in 0..=hold_after(course.legs, letters) {
    journey.risen_at[hold] <= journey.clock
  }

  if letters > 0 { holds_are_up(journey, course, letters - 1) }
}
