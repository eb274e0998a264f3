import ../rules/crossing { atlantic, every_crossing }
import ../rules/message { Message }
import ../rules/route { sample_chart, sample_message }

// Where the two name boards and the key are, in thousandths of the frame's width.
const signs: List<Area> = [
  Area { left: 0, top: 0, width: 190, height: 66 },
  Area { left: 810, top: 0, width: 190, height: 66 },
  Area { left: 0, top: 512, width: 280, height: 88 },
]

fn expect_in_full_view(chart: Chart, message: Message) {
  course = Course(chart, message)
  frame = framing(chart, course)
  for hold in course.holds {
    expect frame.has(hold - point(20, 20)) and frame.has(hold + point(20, 160))
    expect not signs.any(sign => sign.has((hold - frame.at(0, 0)) / unit(frame)))
  }

  // The chart is never more than 70 letters wide, so they stay large enough to read.
  expect frame.width <= 7000.0
}

test "the frame shows all of the bars and of her, clear of the signs" (seed: u32) {
  expect_in_full_view(sample_chart(seed), sample_message(seed))
}

test "so it does when each word takes a row to itself" {
  for crossing in every_crossing() {
    width = crossing.letters_needed() - 1
    expect_in_full_view(Chart(crossing), Message("{"W".repeat((width + 1) / 2)} ".repeat(20)))
    expect_in_full_view(Chart(crossing), Message("A {"W".repeat(width - 1)} ".repeat(20)))
  }
}

test "the two chosen continents stand out from the rest" {
  chart = Chart(atlantic())
  expect Continent.all.map(continent => colour(chart, continent))
    == [:straw, :sand, :meadow, :sand, :sand, :sand, :paper]
}
