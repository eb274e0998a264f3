// The poster's moving pictures. One loop is her whole journey, with a pause at each end.
import ../art/demonstrations { Inset, close_up_scale, close_up_shift }
import ../art/map
import ../art/passenger { Manner }
import ../art/shores
import ../art/signs
import ../art/sprite { Sprite, loop_time, still_time }
import ../art/tubing
import ../art/whale
import ../rules/chart { Chart }
import ../rules/course { Course }
import ../rules/geometry { Area }
import ../rules/journey { Position, duration, settle_time, swing_time }
import ../rules/pose { Pose }
import ./svg { element }

// A frame falls on the start and the end of each swing, so a hand that's holding on is at the same
// spot in neighbouring frames, and can't drift off its rung between them.
const frame_time = swing_time / 5
const opening_pause = 4 * swing_time
const closing_pause = 5000

// This is a whole number of the demonstrations' loops, so that the poster repeats as one.
pub fn running_time(course: Course) -> Int {
  (opening_pause + duration(course) + closing_pause).ceil_div(loop_time) * loop_time
}

fn position_at(course: Course, time: Int) -> Position {
  if time < opening_pause {
    return Position { progress: 0, rested: min(opening_pause - time, settle_time) }
  }

  progress = min(time - opening_pause, duration(course))
  Position { progress, rested: time - opening_pause - progress }
}

fn frame_times(length: Int) -> List<Int> {
  List.filled_by(length / frame_time + 1, i => i * frame_time)
}

pub fn ocean(chart: Chart, course: Course, frame: Area, missing: Int) -> Text {
  var markup = svg.still(map.sprites(chart, frame))
  if whale.home(chart, course, frame) is some(home) {
    markup.add(short_loop(phase => whale.on_chart(home, frame, phase)))
  }

  markup
    + svg.still(signs.sprites(chart, frame, missing))
    + element("g", [("id", "bars")], content: bars(chart, course))
}

pub fn demonstration(inset: Inset, chart: Chart, course: Course) -> Text {
  picture = short_loop(phase => demonstrations.sprites(inset, chart.crossing, phase))
  if inset != :close_up { return picture }

  end = running_time(course)
  picture + svg.sliding(frame_times(end), end, element("use", [("href", "#bars")]), time => {
    at = close_up_shift(course, position_at(course, time).progress)
    Sprite { name: "close-up", at, scale: close_up_scale }
  })
}

fn bars(chart: Chart, course: Course) -> Text {
  posts = course.legs.flat_map(leg => tubing.post(chart, leg))
  var links = course.legs.map(leg => tubing.link(leg.link))
  if course.gangway is some(gangway) { links.push(tubing.link(gangway)) }

  svg.still(shores.gates(chart.crossing))
    + whole_journey(
      course,
      position => shores.greeter(chart.crossing, shores.time_ashore(course, position)),
    )
    + svg.still(posts + links + course.legs.map(tubing.letter))
    + paintwork(course)
    + svg.still(course.legs.map(tubing.letter_rungs) + course.legs.filter_map(tubing.hyphen))
    + whole_journey(
      course,
      position => passenger.sprites(Pose(course, position), Manner(course, position)),
    )
}

// A stroke fills at a steady rate during each swing, so it needs only a frame for each of its
// rungs.
fn paintwork(course: Course) -> Text {
  end = running_time(course)
  var markup = ""
  for index, leg in course.legs {
    for stroke in leg.strokes {
      reached =
        List.filled_by(stroke.stops.size, i => opening_pause + (stroke.first_hold + i) * swing_time)
      markup.add(svg.looping([0] + reached + [end], end, time => [
        tubing.paint(stroke, index, position_at(course, time).progress),
      ]))
    }
  }

  markup
}

fn whole_journey(course: Course, draw: fn(Position) -> List<Sprite>) -> Text {
  end = running_time(course)
  svg.looping(frame_times(end), end, time => draw(position_at(course, time)))
}

fn short_loop(draw: fn(F64) -> List<Sprite>) -> Text {
  svg.looping(frame_times(loop_time), still_time, time => draw(F64(time) / F64(loop_time)))
}
