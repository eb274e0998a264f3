import ../rules/continents { Continent }
import ../rules/course { across_atlantic }
import ../rules/crossing { Crossing, atlantic, every_crossing }
import ../rules/message { Message }
import ../rules/route { sample_chart, sample_message }
import ./map { framing }
import ./shores
import ./signs
import ./tubing
import ./tracing { Coast, boxes }

fn depth(typed: Str) -> F64? {
  (chart, course) = (Chart(atlantic()), across_atlantic(typed))
  home(chart, course, framing(chart, course))?.y
}

test "the whale moves out of the way of a route that sags toward it" {
  expect depth("hi") is some(y) and 190.0 < y < 450.0
  expect depth("put the kettle on") is some(moved) and (moved < -100.0 or moved > 550.0)
}

// A box round the whale, its spout and its wake through all of its drift, if the chart has one.
// That has to be in full view.
fn range(chart: Chart, message: Message) -> Area? {
  course = Course(chart, message)
  frame = framing(chart, course)
  spot = try home(chart, course, frame)
  drawn = List.filled_by(24, i => F64(i) / 24.0).flat_map(phase => on_chart(spot, frame, phase))
  whole = Area.around(drawn.flat_map(boxes).flat_map(box => [box.at(0, 0), box.at(1, 1)]))

  others = signs.sprites(chart, frame, chart.crossing.letters_missing(message.letters.size))
    + shores.gates(chart.crossing)
    + shores.greeter(chart.crossing, 0)
    + course.legs.filter_map(tubing.hyphen)
  expect frame.has(whole.at(0, 0)) and frame.has(whole.at(1, 1))
  expect not others.flat_map(boxes).any(other => other.overlaps(whole))
  whole
}

test "MISS U MUM. has a whale, which keeps off Ireland" {
  chart = Chart(Crossing(:africa, :europe))
  box = range(chart, Message("miss u mum.")) else panic("there's room for a whale")
  expect not Coast.of(chart, Continent.all).is_in(box)
}

test "on every crossing and at every length, all of the whale stays at sea as it drifts" {
  set_time_limit(240s)
  var beached = List<(Continent, Continent, Int)>()
  for crossing in every_crossing() {
    chart = Chart(crossing)
    land = Coast.of(chart, Continent.all)
    for size in 0..=80 {
      if range(chart, Message("L".repeat(size))) is some(box) and land.is_in(box) {
        beached.push((crossing.from, crossing.to, size))
      }
    }
  }

  expect beached == []
}

test "the whale stays at sea whatever the words are" (seed: u32) {
  chart = sample_chart(seed)
  box = range(chart, sample_message(seed)) else return
  expect not Coast.of(chart, Continent.all).is_in(box)
}

test "a tall stack that leaves no open water below it has its whale at the side" {
  expect range(Chart(Crossing(:africa, :europe)), Message("L".repeat(80))) is some(box)
    and box.at(1, 0).x < 0.0
}

test "every crossing has a whale, with no message or with one that just reaches" {
  for crossing in every_crossing() {
    for size in [0, crossing.letters_needed()] {
      expect range(Chart(crossing), Message("L".repeat(size))) is not none
    }
  }
}
