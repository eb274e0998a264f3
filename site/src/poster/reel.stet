// The poster's moving pictures. One loop is her whole journey, with a pause at each end.
import ../art/demonstrations { Inset, close_up_scale, close_up_shift }
import ../art/map
import ../art/passenger { Manner }
import ../art/shores
import ../art/signs
import ../art/sprite { Sprite, loop_time, still_time }
import ../art/tubing
import ../art/whale
import ../rules/chart { Chart }
import ../rules/course { Course }
import ../rules/geometry { Area }
import ../rules/journey { Position }
import ../rules/pace { Pace }
import ../rules/pose { Pose }
import ./schedule {
  frame_times, position_at, running_time, short_frame_times, short_loop_time, still_position,
  time_of,
}
import ./svg { element }

pub fn ocean(chart: Chart, course: Course, frame: Area, missing: Int, pace: Pace) -> Text {
  var markup = svg.still(map.sprites(chart, frame))
  if whale.home(chart, course, frame) is some(home) {
    markup.add(short_loop(phase => whale.on_chart(home, frame, phase)))
  }

  markup
    + svg.still(signs.sprites(chart, frame, missing))
    + element("g", [("id", "bars")], content: bars(chart, course, pace))
}

pub fn demonstration(inset: Inset, chart: Chart, course: Course, pace: Pace) -> Text {
  picture = short_loop(phase => demonstrations.sprites(inset, chart.crossing, phase))
  if inset != :close_up { return picture }

  picture + svg.sliding(
    frame_times(course, pace),
    close_up(course, still_position(course)),
    element("use", [("href", "#bars")]),
    time => close_up(course, position_at(course, pace, time)),
  )
}

fn close_up(course: Course, position: Position) -> Sprite {
  Sprite { name: "close-up", at: close_up_shift(course, position.progress), scale: close_up_scale }
}

fn bars(chart: Chart, course: Course, pace: Pace) -> Text {
  posts = course.legs.flat_map(leg => tubing.post(chart, leg))
  var links = course.legs.map(leg => tubing.link(leg.link))
  if course.gangway is some(gangway) { links.push(tubing.link(gangway)) }

  svg.still(shores.gates(chart.crossing))
    + whole_journey(
      course,
      pace,
      position => shores.greeter(chart.crossing, shores.time_ashore(course, position)),
    )
    + svg.still(posts + links + course.legs.map(tubing.letter))
    + paintwork(course, pace)
    + svg.still(course.legs.map(tubing.letter_rungs) + course.legs.filter_map(tubing.hyphen))
    + whole_journey(
      course,
      pace,
      position => passenger.sprites(Pose(course, position), Manner(course, position)),
    )
}

// A stroke fills at a steady rate during each swing, so it needs only a frame for each of its
// rungs.
fn paintwork(course: Course, pace: Pace) -> Text {
  end = running_time(course, pace)
  var markup = ""
  for index, leg in course.legs {
    for stroke in leg.strokes {
      reached = List.filled_by(stroke.stops.size, i => time_of(stroke.first_hold + i, pace))
      markup.add(along_journey(course, pace, [0] + reached + [end], position => [
        tubing.paint(stroke, index, position.progress),
      ]))
    }
  }

  markup
}

fn whole_journey(course: Course, pace: Pace, draw: fn(Position) -> List<Sprite>) -> Text {
  along_journey(course, pace, frame_times(course, pace), draw)
}

fn along_journey(
  course: Course,
  pace: Pace,
  times: [Int],
  draw: fn(Position) -> List<Sprite>,
) -> Text {
  svg.looping(times, draw(still_position(course)), time => draw(position_at(course, pace, time)))
}

// The whale and the demonstrations keep their speed, whatever her pace.
fn short_loop(draw: fn(F64) -> List<Sprite>) -> Text {
  svg.looping(
    short_frame_times(),
    draw(F64(still_time) / F64(loop_time)),
    time => draw(F64(time) / F64(short_loop_time)),
  )
}
