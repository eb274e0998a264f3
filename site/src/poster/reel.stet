// The poster's moving pictures. One loop is her whole journey, with a pause at each end.
import ../art/demonstrations { Inset, close_up_scale, close_up_shift }
import ../art/map
import ../art/passenger { Manner }
import ../art/shores
import ../art/short_loop
import ../art/signs
import ../art/sprite { Sprite }
import ../art/tubing
import ../art/whale
import ../rules/chart { Chart }
import ../rules/course { Course }
import ../rules/geometry { Area }
import ../rules/journey { Position }
import ../rules/pose { Pose }
import ../rules/time_units { Microseconds }
import ./schedule { Schedule, short_frame_times }
import ./svg { element }

pub fn ocean(chart: Chart, schedule: Schedule, frame: Area, missing: Int) -> Text {
  var markup = svg.still(map.sprites(chart, frame))
  if whale.home(chart, schedule.course, frame) is some(home) {
    markup.add(repeating(phase => whale.on_chart(home, frame, phase)))
  }

  markup
    + svg.still(signs.sprites(chart, frame, missing))
    + element("g", [("id", "bars")], content: bars(chart, schedule))
}

pub fn demonstration(inset: Inset, chart: Chart, schedule: Schedule) -> Text {
  picture = repeating(phase => demonstrations.sprites(inset, chart.crossing, phase))
  if inset != :close_up { return picture }

  picture + svg.sliding(
    schedule.frame_times(),
    close_up(schedule.course, schedule.still_position()),
    element("use", [("href", "#bars")]),
    time => close_up(schedule.course, schedule.position_at(time)),
  )
}

fn close_up(course: Course, position: Position) -> Sprite {
  Sprite { name: "close-up", at: close_up_shift(course, position.progress), scale: close_up_scale }
}

fn bars(chart: Chart, schedule: Schedule) -> Text {
  course = schedule.course
  posts = course.legs.flat_map(leg => tubing.post(chart, leg))
  var links = course.legs.map(leg => tubing.link(leg.link))
  if course.gangway is some(gangway) { links.push(tubing.link(gangway)) }

  svg.still(shores.gates(chart.crossing))
    + whole_journey(
      schedule,
      position => shores.greeter(chart.crossing, shores.time_ashore(course, position)),
    )
    + svg.still(posts + links + course.legs.map(tubing.letter))
    + paintwork(schedule)
    + svg.still(course.legs.map(tubing.letter_rungs) + course.legs.filter_map(tubing.hyphen))
    + whole_journey(
      schedule,
      position => passenger.sprites(Pose(course, position), Manner(course, position)),
    )
}

// A stroke fills at a steady rate during each swing, so it needs only a frame for each of its
// rungs.
fn paintwork(schedule: Schedule) -> Text {
  end = schedule.running_time()
  var markup = ""
  for index, leg in schedule.course.legs {
    for stroke in leg.strokes {
      reached = List.filled_by(stroke.stops.size, i => schedule.time_of(stroke.first_hold + i))
      markup.add(along_journey(schedule, [0] + reached + [end], position => [
        tubing.paint(stroke, index, position.progress),
      ]))
    }
  }

  markup
}

fn whole_journey(schedule: Schedule, draw: fn(Position) -> List<Sprite>) -> Text {
  along_journey(schedule, schedule.frame_times(), draw)
}

fn along_journey(
  schedule: Schedule,
  times: [Microseconds],
  draw: fn(Position) -> List<Sprite>,
) -> Text {
  svg.looping(times, draw(schedule.still_position()), time => draw(schedule.position_at(time)))
}

// The whale and the demonstrations keep their speed, whatever her pace.
fn repeating(draw: fn(F64) -> List<Sprite>) -> Text {
  svg.looping(
    short_frame_times(),
    draw(short_loop.phase_at(short_loop.still_time)),
    time => draw(short_loop.phase_at(time.in_milliseconds())),
  )
}
