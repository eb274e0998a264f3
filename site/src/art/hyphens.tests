// The red hyphens, as they're drawn among everything else on the chart.
import ../rules/chart { Chart }
import ../rules/course { Course }
import ../rules/crossing { Crossing, every_crossing }
import ../rules/geometry { Point, point, rotated }
import ../rules/message { Message }
import ../rules/route { sample_chart, sample_message }
import ./map { framing, unit, zoom_corner }
import ./shores
import ./signs
import ./sprite { Shape, Sprite }
import ./tracing { boxes, gap, lines_of }
import ./tubing

fn ends(hyphen: Sprite) -> (Point, Point) {
  [from, to] = lines_of(hyphen.shapes[0].path)[0] else panic("a hyphen is one straight line")
  (hyphen.at + rotated(from, hyphen.degrees), hyphen.at + rotated(to, hyphen.degrees))
}

// Each straight piece of a line, with the width that it's drawn.
fn pieces(shape: Shape) -> List<(Point, Point, F64)> {
  lines_of(shape.path).flat_map(
    points => List.filled_by(points.size - 1, i => (points[i], points[i + 1], shape.width))
  )
}

// Returns how many hyphens there are.
fn expect_in_the_clear(chart: Chart, typed: Str) -> Int {
  course = Course(chart, Message(typed))
  frame = framing(chart, course)
  others = (signs.sprites(chart, frame, 0) + shores.gates(chart.crossing)).flat_map(boxes)
  bars = course.legs
    .flat_map(leg => {
      [tubing.letter(leg).shapes[0]] + tubing.link(leg.link).shapes
    })
    .flat_map(pieces)

  hyphens = course.legs.filter_map(tubing.hyphen)
  for hyphen in hyphens {
    (from, to) = ends(hyphen)
    expect bars.all(((a, b, width)) => gap(from, to, a, b) > (width + hyphen.shapes[0].width) / 2.0)

    box = boxes(hyphen)[0]
    expect frame.has(box.at(0, 0)) and frame.has(box.at(1, 1))
    expect not zoom_corner.has((box.at(1, 1) - frame.at(0, 0)) / unit(frame))
    expect not others.any(other => other.overlaps(box))
  }

  hyphens.size
}

test "a hyphen is red, as bold as the tubing, half way up its letter, and leans with it" {
  leg = Course(Chart(Crossing(:europe, :africa)), Message("hi grandmother")).legs[7]
  hyphen = tubing.hyphen(leg) else panic("the M ends its row")
  expect hyphen.shapes.map(shape => shape.stroke) == [:white, :red]
  expect hyphen.shapes[1].width == tubing.letter(leg).shapes[0].width

  // The M's stroke begins at its left foot, goes straight up, and ends at its right foot.
  m = leg.strokes[0].line.points
  (waist, along) = (m[0].mix(m[1], 0.5), (m[4] - m[0]).normalize_or_zero())
  expect along.y < -0.1
  for end in [ends(hyphen).0, ends(hyphen).1] {
    expect along.cross(end - waist).is_near(0, 0.01) and along.dot(end - m[4]) > 0.0
  }
}

test "after any letter, a hyphen is in the frame, and touches no letter, link or sign" {
  set_time_limit(240s)
  for crossing in every_crossing() {
    chart = Chart(crossing)
    for letter in "ABCDEFGHIJKLMNOPQRSTUVWXYZ".chars {
      expect expect_in_the_clear(chart, "{letter}".repeat(80)) > 0
    }
  }
}

test "so it is in a word of any length" {
  set_time_limit(240s)
  for crossing in every_crossing() {
    chart = Chart(crossing)
    for size in crossing.letters_needed() * 6 / 5 + 1..=80 {
      expect expect_in_the_clear(chart, "I".repeat(size)) > 0
    }
  }
}

test "so it is among other words" (seed: u32) {
  (chart, words) = (sample_chart(seed), sample_message(seed).text())
  long_word = "MOTHER".repeat(8).first_bytes(chart.crossing.letters_needed() + seed % 5)
  _ = expect_in_the_clear(chart, "{words.first_bytes(seed % 31)} {long_word} {words}")
}
