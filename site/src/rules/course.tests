import ./alphabet { every_letter }
import ./crossing { atlantic }
import ./route { sample_chart, sample_message }

pub fn across_atlantic(typed: Str) -> Course { Course(Chart(atlantic()), Message(typed)) }

fn expect_climbable(course: Course) {
  var bars = course.legs.flat_map(leg => [leg.link] + leg.strokes)
  if course.gangway is some(gangway) { bars.push(gangway) }

  spots = bars.flat_map(bar => rungs(bar.line)).map(rung => rung.at)
  for i in 1..course.holds.size {
    expect spots.any(spot => distance(spot, course.holds[i]) < 0.001)

    // The shortest swing is across a full stop.
    expect 3.9 < distance(course.holds[i - 1], course.holds[i]) <= 50.0
  }

  // She goes along the whole of every bar.
  for bar in bars {
    expect bar.stops[0] == 0.0 and bar.stops[bar.stops.size - 1].is_near(bar.line.length(), 0.001)
    for i, stop in bar.stops {
      expect distance(course.holds[bar.first_hold + i], bar.line.at(stop)) < 0.02
    }
  }
}

test "she climbs a T's stem, crosses its top from the left, and comes back down" {
  course = across_atlantic("t")
  [stem, top] = course.legs[0].strokes else panic("a T has two strokes")
  expect course.holds[0] == point(-105, -156)
  expect course.holds[stem.first_hold..=top.first_hold + 2] == [
    point(50, 0), point(50, -48), point(50, -96), point(19, -96), point(50, -96), point(81, -96),
  ]
  expect course.holds.last() == point(50, 0)
}

test "the bars go on to the far gate only once there are enough letters" {
  expect across_atlantic("").holds.size == 1
  expect not across_atlantic("see you in may").reaches_land()
  expect not across_atlantic("see you in may   ").reaches_land()
  expect across_atlantic("see you in june").holds.last() == point(1605, -156)
}

test "every letter can be climbed, after any other" {
  for first in every_letter.chars {
    for second in every_letter.chars { expect_climbable(across_atlantic("{first}{second}")) }
  }
}

test "any message can be climbed on any crossing" (seed: u32) {
  expect_climbable(Course(sample_chart(seed), sample_message(seed)))
}

expect across_atlantic("hhhhh").legs_near(point(250, -48), 90) == [1, 2, 3]

test "rounding doesn't stretch a swing between rungs that are exactly a reach apart" {
  expect_climbable(Course(sample_chart(17), sample_message(17)))
}

test "she doesn't swing on the spot along a short switchback" {
  along = across_atlantic("i miss you terribly").legs[8].link.stops
  for i in 1..along.size { expect along[i] - along[i - 1] > 20.0 }
}
