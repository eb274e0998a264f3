import ../rules/crossing { Crossing, atlantic, every_crossing }
import ../rules/message { Message }
import ../rules/route { sample_chart, sample_message }
import ../rules/journey { Position, duration }
import ../rules/pose { Pose }
import ./passenger { Manner }
import ./shores
import ./signs
import ./tracing { boxes }

// Where the two name boards and the key are, in thousandths of the frame's width.
const corners: List<Area> = [
  Area { left: 0, top: 0, width: 190, height: 66 },
  Area { left: 810, top: 0, width: 190, height: 66 },
  Area { left: 0, top: 512, width: 280, height: 88 },
]

// On the page, the zoom buttons may lie over this corner.
pub const zoom_corner = Area { left: 830, top: 535, width: 170, height: 65 }

// All that's built, and the passenger as she is twice in each swing.
fn on_the_bars(chart: Chart, course: Course) -> List<Sprite> {
  var drawn = shores.gates(chart.crossing) + shores.greeter(chart.crossing, 0)
  for leg in course.legs { drawn.append([tubing.letter(leg)] + tubing.post(chart, leg)) }
  for progress in 0..=duration(course) by 125 {
    drawn.append(passenger.sprites(Pose(course, Position { progress }), Manner {}))
  }

  drawn
}

fn expect_in_full_view(chart: Chart, message: Message) {
  course = Course(chart, message)
  frame = framing(chart, course)
  for hold in course.holds {
    expect frame.has(hold - point(20, 20)) and frame.has(hold + point(20, 160))
    expect not corners.any(sign => sign.has((hold - frame.at(0, 0)) / unit(frame)))
  }

  boards = signs.sprites(chart, frame, 0)
    .filter(sprite => sprite.name is "continent" | "key" | "compass" | "notice")
    .flat_map(boxes)
  expect boards.size >= 8
  for sprite in on_the_bars(chart, course) {
    for box in boxes(sprite) {
      expect frame.has(box.at(0, 0)) and frame.has(box.at(1, 1))
      expect not zoom_corner.has((box.at(1, 1) - frame.at(0, 0)) / unit(frame))
      expect (sprite.name, boards.count(board => board.overlaps(box))) == (sprite.name, 0)
    }
  }

  // The chart is never more than 70 letters wide, so they stay large enough to read.
  expect frame.width <= 7000.0
}

test "the frame shows all of the bars and of her, clear of the signs" (seed: u32) {
  expect_in_full_view(sample_chart(seed), sample_message(seed))
}

test "so it does when each word takes a row to itself" {
  set_time_limit(120s)
  for crossing in every_crossing() {
    width = crossing.letters_needed() - 1
    expect_in_full_view(Chart(crossing), Message("{"W".repeat((width + 1) / 2)} ".repeat(20)))
    expect_in_full_view(Chart(crossing), Message("A {"W".repeat(width - 1)} ".repeat(20)))
  }
}

test "so it does at the length that fills two rows, and at each ten letters more" {
  set_time_limit(120s)
  for crossing in every_crossing() {
    for size in 2 * crossing.letters_needed() - 2..=80 by 10 {
      expect_in_full_view(Chart(crossing), Message("'".repeat(size)))
    }
  }
}

test "a low row's posts keep off the key" {
  expect_in_full_view(
    Chart(Crossing(:north_america, :africa)),
    Message(`ABCDEFGHIJKLM NOPQRSTUVWXYZ 0123456789 .,!?:;'"-+/()&♥`),
  )
}

test "the two chosen continents stand out from the rest" {
  chart = Chart(atlantic())
  expect Continent.all.map(continent => colour(chart, continent))
    == [:straw, :sand, :meadow, :sand, :sand, :sand, :paper]
}
