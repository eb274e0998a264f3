// The part of the chart that's shown while she's followed. It depends only on where she is now, so
// it can't be left behind when she hurries or is moved.
import ../rules/alphabet { letter_height }
import ../rules/course { Course }
import ../rules/geometry { Area, Point, pi, point }
import ../rules/journey { swing_time }
import ../rules/time_units { Milliseconds }
import ./map

// How tall a letter is, in pixels, when it's too small to read and when she's followed.
const small_letter = 24.0
const followed_letter = 44.0

// How much of the chart's width is shown. Any less might cut her off, and any more would be hardly
// closer than the whole of a short crossing.
const narrowest = 600.0
const widest = 1100.0

// How many holds count on each side of her. A letter has about this many, so her trips up and down
// its strokes cancel out.
const holds_averaged = 10

// From the rungs down to her waist.
const drop = point(0, 70)

pub fn has_small_letters(frame: Area, chart_pixels: F64) -> Bool {
  letter_height * chart_pixels / frame.width < small_letter
}

pub fn in_view(course: Course, frame: Area, progress: Milliseconds, chart_pixels: F64) -> Area {
  width = (chart_pixels * letter_height / followed_letter).clamp(narrowest, widest)
  height = width / map.aspect

  // The view stops just short of the frame's edge, so that a pan toward the edge still moves it,
  // and is noticed.
  inset = point(width / 2.0 + 1.0, height / 2.0 + 1.0)
  middle = average_hold(course, progress) + drop
  Area.centred(middle.max(frame.at(0, 0) + inset).min(frame.at(1, 1) - inset), width, height)
}

// Each hold's weight fades in and out along a cosine, and so the average has no jolts.
fn average_hold(course: Course, progress: Milliseconds) -> Point {
  here = progress / swing_time
  var sum = point(0, 0)
  for hold in here - holds_averaged + 1..=here + holds_averaged {
    away = F64(hold) - F64(progress) / F64(swing_time)
    weight = 1.0 + (away / F64(holds_averaged) * pi).cos()
    sum += course.holds[hold.clamp(0, course.holds.size - 1)] * weight
  }

  sum / F64(2 * holds_averaged)
}
