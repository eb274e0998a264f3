// Everything that has to agree: what was chosen and typed, the bars, and her place on them. The
// page keeps one Trip, so no handler can change one of those and forget the others.
import ./chart { Chart }
import ./course { Course, arrival_gate, top_of }
import ./crossing { Crossing }
import ./journey {
  Journey, Stage, duration, is_carried_over, reached_letters_are_up, time_to_cross,
}
import ./message { Reading, read_typing, without_spaces }
import ./pace { Pace, times_as_fast }
import ./pose { Pose }
import ./time_units { Milliseconds }

pub type Trip {
  pub readonly chart: Chart,
  pub readonly typed: Text,
  pub readonly reading: Reading,
  pub readonly course: Course,
  pub readonly journey: Journey,
}
  claim identical(@reading, read_typing(@typed))
  claim identical(@course, Course(@chart, @reading.message))
  claim @course.legs.map(leg => leg.place.letter) == without_spaces(@reading.message.letters)
  claim @course.reaches_land() == (@reading.message.letters.size * 400 >= @chart.crossing.km)
  claim if @course.reaches_land() {
    identical(@course.holds[@course.holds.size - 1], top_of(arrival_gate(@chart.crossing)))
  }
  claim @journey.is_along(@course)

pub fn Trip.new(crossing: Crossing, typed: Str) -> Trip {
  claim result.chart.crossing == crossing and result.typed == typed
  claim result.journey.position.progress == 0

  (chart, reading) = (Chart(crossing), read_typing(typed))
  course = Course(chart, reading.message)
  Trip { chart, typed, reading, course, journey: Journey(course) }
}

pub fn Trip.write(edit self, typed: Str) {
  claim @typed == typed and identical(@chart, old @chart)
  claim if @course == old @course {
    identical(@journey, old @journey)
  } else {
    is_carried_over(
      old @journey.position.progress,
      old @course,
      @journey.position.progress,
      @course,
    )
  }

  @typed = typed
  @reading = read_typing(typed)
  course = Course(@chart, @reading.message)
  if course != @course { @journey = @journey.rebuilt(@course, course) }
  @course = course
}

pub fn Trip.start_again(edit self) {
  claim @has_bars_of(old self) and @journey.position.progress == 0

  @journey = Journey(@course)
}

pub fn Trip.advance(edit self, elapsed: Milliseconds, pace: Pace?) {
  require elapsed >= 0

  spec stride = elapsed * times_as_fast(pace)
  claim @has_bars_of(old self) and @journey.clock == old @journey.clock + elapsed
  claim if old @journey.position.progress < duration(@course) {
    @journey.position.rested == max(old @journey.position.rested - stride, 0)
  }

  claim if @journey.is_built() and old @journey.position.rested == 0 {
    @journey.position.progress == min(old @journey.position.progress + stride, duration(@course))
  }

  @journey.advance(elapsed, pace)
}

pub fn Trip.move_to(edit self, progress: Milliseconds) {
  claim @has_bars_of(old self)
  claim if @journey.is_built() {
    @journey.position.progress == min(max(progress, 0), duration(@course))
  }

  @journey.move_to(progress)
}

pub fn Trip.finish(edit self) {
  claim @has_bars_of(old self) and @journey.position.progress == duration(@course)
  claim (@stage() == :arrived) == (old self).is_long_enough()

  @journey.finish()
}

spec fn Trip.has_bars_of(self, other: Trip) -> Bool {
  @typed == other.typed and identical(@chart, other.chart) and identical(@course, other.course)
}

spec fn Trip.is_long_enough(self) -> Bool {
  @reading.message.letters.size * 400 >= @chart.crossing.km
}

pub fn Trip.stage(self) -> Stage {
  claim (result == :arrived)
    == (@is_long_enough() and @journey.position.progress == duration(@course))
  claim (result == :dangling)
    == (not @is_long_enough()
      and @course.legs.size > 0
      and @journey.position.progress == duration(@course))

  @journey.position.stage(@course)
}

pub fn Trip.pose(self) -> Pose {
  claim result.has_hand_at(@course.holds[@journey.position.hold()])
  claim if @stage() == :arrived { result.has_hand_at(top_of(arrival_gate(@chart.crossing))) }

  Pose(@course, @journey.position)
}

// How far out of the sea each letter is, from 0 to 1.
pub fn Trip.heights(self) -> List<F64> {
  // A letter is all the way up before she so much as reaches for the link that leads to it.
  claim every i in 0..@course.legs.size {
    if @journey.position.progress > time_to_cross(@course, i) { result[i] == 1.0 }
  }

  proof reached_letters_are_up(@journey, @course)
  @course.legs.map(leg => @journey.height_of(leg.last_hold))
}
