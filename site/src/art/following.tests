import ../rules/chart { Chart }
import ../rules/crossing { Crossing, atlantic, every_crossing }
import ../rules/journey { Position, duration }
import ../rules/message { Message }
import ../rules/pose { Pose }
import ../rules/route { sample_chart, sample_message }
import ./map { zoom_corner }
import ./passenger { Manner }
import ./shores
import ./tracing { boxes }

// Her place twice in each swing, and then as she settles, sways and is met.
fn moments(course: Course) -> List<Position> {
  end = duration(course)
  List.filled_by(Int(end) / 125 + 1, i => Position { progress: Milliseconds(i * 125) })
    + List.filled_by(20, i => Position { progress: end, rested: Milliseconds(i * 200) })
}

// The zoom buttons lie over the chart only when it's large enough to have the widest view.
fn expect_in_view(chart: Chart, message: Message) {
  course = Course(chart, message)
  frame = map.framing(chart, course)
  for position in moments(course) {
    narrow = in_view(course, frame, position.progress, 1)
    wide = in_view(course, frame, position.progress, 680)
    expect is_inside(narrow, frame) and is_inside(wide, frame)

    var figures = passenger.sprites(Pose(course, position), Manner(course, position))
    if course.reaches_land() and position.progress == duration(course) {
      figures.append(shores.greeter(chart.crossing, shores.time_ashore(course, position)))
    }

    for box in figures.flat_map(boxes) {
      expect is_inside(box, narrow) and is_inside(box, wide)
      expect not zoom_corner.has((box.at(1, 1) - wide.at(0, 0)) / map.unit(wide))
    }
  }
}

fn is_inside(inner: Area, outer: Area) -> Bool {
  outer.has(inner.at(0, 0)) and outer.has(inner.at(1, 1))
}

test "all of her is in view, and so is the greeter when she arrives" (seed: u32) {
  set_time_limit(120s)
  expect_in_view(sample_chart(seed), sample_message(seed))
}

test "so she is up the tallest stacks, and round their switchbacks" {
  set_time_limit(120s)
  for crossing in every_crossing() {
    width = crossing.letters_needed() - 1
    expect_in_view(Chart(crossing), Message("{"'".repeat((width + 1) / 2)} ".repeat(20)))
    expect_in_view(Chart(crossing), Message(".".repeat(80)))
  }
}

test "so she is with no letters, or one" {
  expect_in_view(Chart(atlantic()), Message(each("", ".", "'", "W")))
}

test "a letter is at least 40 px tall on any chart of 250 px or more" {
  course = Course(Chart(atlantic()), Message("hi"))
  frame = map.framing(Chart(atlantic()), course)
  for pixels in 250..4000 {
    expect 96.0 * F64(pixels) / in_view(course, frame, 0, F64(pixels)).width >= 40.0
  }
}

// She goes at up to 200 units a second, and can turn right round between two swings.
test "the view glides, gaining or losing under 5 units a second from one frame to the next" (
  seed: u32,
) {
  course = Course(sample_chart(seed), sample_message(seed))

  // The view does stop at a real frame's edge, so this one is out of the way.
  frame = Area.centred(point(0, 0), 50_000, 30_000)
  for progress in 16..duration(course) - 16 by 53 {
    [before, now, after] = [-16, 0, 16].map(
      step => in_view(course, frame, progress + Milliseconds(step), 356).at(0.5, 0.5)
    ) else panic("there are three")
    expect ((after - now) - (now - before)).length() / 0.016 < 5.0
  }
}

test "letters are small when they're under 24 px tall" {
  frame = Area { left: 0, top: 0, width: 2000, height: 1200 }
  expect has_small_letters(frame, 499) and not has_small_letters(frame, 500)
}
