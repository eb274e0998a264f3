import random
import ../rules/route { sample_chart, sample_message }
import ../rules/journey { duration }
import ../rules/pace { Pace }
import ../rules/time_units { Milliseconds }
import ../rules/trip { Trip }
import ../rules/geometry { distance }
import ./tracing { lines_of, rung_middles }
import ./tubing
import ./shores

// The rungs that are drawn in their places, and so not those that are still rising.
fn drawn_rungs(trip: Trip) -> List<Point> {
  gate = shores.gates(trip.chart.crossing)[0]
  var rungs: List<Point> = [gate.at - point(0, 156)]
  heights = trip.heights()
  for i, leg in trip.course.legs {
    if heights[i] < 1.0 { continue }
    rungs.append(rung_middles(tubing.link(leg.link).shapes[1].path))
    rungs.append(rung_middles(tubing.letter_rungs(leg).shapes[0].path))
  }

  if trip.course.gangway is some(gangway) and heights.last() == 1.0 {
    rungs.append(rung_middles(tubing.link(gangway).shapes[1].path))
  }

  rungs
}

fn expect_grip(trip: Trip) {
  her = sprites(trip.pose(), Manner(trip.course, trip.journey.position))
  hands = her.filter(part => part.name == "hand").map(part => part.at)
  expect drawn_rungs(trip).any(rung => hands.any(spot => distance(spot, rung) < 0.1))
  for i, sleeve in her.filter(part => part.name == "arm") {
    expect distance(lines_of(sleeve.shapes[0].path)[0][2], hands[i]) < 0.1
  }
}

const paces: List<Pace?> = [none, :usual, :hurried]

test "a drawn hand is on a drawn rung, through any edits, waits and moves" (seed: u32) {
  set_time_limit(120s)
  var dice = random.new(seed), trip = Trip(sample_chart(seed).crossing, sample_message(seed).text())
  for _ in 0..30 {
    letters = trip.reading.message.letters.map(letter => "{letter}")
    at = dice.below(letters.size + 1)
    (left, right) = (letters[..at].join(""), letters[at..].join(""))
    match dice.below(10) {
      0 => trip.write(left)
      1 => trip.write("{left} {right}")
      2 => trip.write("{left}{right}!")
      3 => trip.write(left + sample_message(u32(dice.below(1000))).text())
      4 => trip.move_to(Milliseconds(dice.below(Int(duration(trip.course)) + 1)))
      5 => trip.finish()
      else => trip.advance(Milliseconds(dice.below(700)), paces[dice.below(paces.size)])
    }

    expect_grip(trip)
  }
}
