import ../rules/alphabet { every_letter }
import ../rules/continents { Continent }
import ../rules/course { Course }
import ../rules/crossing { Crossing, every_crossing }
import ../rules/journey { Position, settle_time, swing_time }
import ../rules/message { Message }
import ../rules/pose { Pose }
import ../rules/route { sample_chart, sample_message }
import ./passenger { Manner }
import ./tracing { Coast, boxes, distance_to }

fn far_coast(chart: Chart) -> Coast { Coast(chart, chart.crossing.to).between(-150, 50) }

fn touches(coast: Coast, leg: Leg) -> Bool { coast.is_touched_by(letter(leg).shapes[0]) }

fn ends_ashore(chart: Chart, coast: Coast, typed: Str) -> Bool {
  Course(chart, Message(typed)).legs.last() is some(leg) and touches(coast, leg)
}

fn describe(crossing: Crossing, typed: Str) -> Text {
  "{crossing.from.name} to {crossing.to.name}: {typed}"
}

test "at exactly the length needed, any last letter's tubing touches the far land" {
  set_time_limit(120s)
  var at_sea = List<Text>()
  for crossing in every_crossing() {
    chart = Chart(crossing)
    coast = far_coast(chart)
    for last in every_letter.chars {
      typed = "{".".repeat(crossing.letters_needed() - 1)}{last}"
      if not ends_ashore(chart, coast, typed) { at_sea.push(describe(crossing, typed)) }
    }
  }

  expect at_sea == []
}

// These have the least tubing, at the bottom and at the top, where a lean moves it furthest.
test "so does a closing full stop or apostrophe, at every greater length" {
  set_time_limit(120s)
  var at_sea = List<Text>()
  for crossing in every_crossing() {
    chart = Chart(crossing)
    coast = far_coast(chart)
    for before in crossing.letters_needed()..80 {
      for typed in [".", "'"].map(last => ".".repeat(before) + last) {
        if not ends_ashore(chart, coast, typed) { at_sea.push(describe(crossing, typed)) }
      }
    }
  }

  expect at_sea == []
}

test "each letter of a shorter message rises from the sea, touches no land, and leaves her at sea" {
  set_time_limit(240s)
  var ashore = Set<Text>()
  for crossing in every_crossing() {
    chart = Chart(crossing)
    coasts = Continent.all
      .map(continent => Coast(chart, continent).between(-150, 250))
      .filter(coast => not coast.edges.is_empty())
    for repeated in every_letter.chars {
      course = Course(chart, Message("{repeated}".repeat(crossing.letters_needed() - 1)))
      for i, leg in course.legs {
        tube = letter(leg).shapes[0]
        spots = dangling_from(course, leg.last_hold) + [post_ends(leg).1]
        if coasts.any(coast => coast.is_touched_by(tube) or spots.any(spot => coast.has(spot))) {
          _ = ashore.add(describe(crossing, "letter {i + 1}"))
        }
      }
    }
  }

  expect ashore.keys() == []
}

test "any words end on the far land exactly when there are enough of them" (seed: u32) {
  (chart, message) = (sample_chart(seed), sample_message(seed))
  expect ends_ashore(chart, far_coast(chart), message.text())
    == (message.letters.size * 400 >= chart.crossing.km)
}

test "MISS U MUM stops short of Africa, and a full stop gets there" {
  chart = Chart(Crossing(:europe, :africa))
  expect not ends_ashore(chart, far_coast(chart), "MISS U MUM")
  expect ends_ashore(chart, far_coast(chart), "MISS U MUM.")
}

// The middle of each part of her, once she has come to rest on this hold.
fn dangling_from(course: Course, hold: Int) -> List<Point> {
  pose = Pose(course, Position { progress: hold * swing_time, rested: settle_time })
  passenger.sprites(pose, Manner {}).flat_map(boxes).map(box => box.at(0.5, 0.5))
}

test "DEAR MUM leaves her above the Indian Ocean, and not in Somalia" {
  chart = Chart(Crossing(:asia, :africa))
  (course, africa) = (Course(chart, Message("dear mum")), Coast(chart, :africa))
  expect not dangling_from(course, course.holds.size - 1).any(spot => africa.has(spot))
}

test "SEE YOU IN JUNE is 22 letters short of Samoa, and doesn't end on Alaska" {
  chart = Chart(Crossing(:europe, :oceania))
  expect not ends_ashore(chart, Coast(chart, :north_america), "see you in june")
}

// The foot of each post that isn't drawn as it should be for what's under it.
fn wrong_feet(chart: Chart, land: Coast, message: Message) -> List<Point> {
  var wrong = List<Point>()
  for leg in Course(chart, message).legs {
    drawn = post(chart, leg)
    foot = post_ends(leg).1
    has_ripple = drawn.any(sprite => sprite.shapes.any(shape => shape.stroke == :white))
    has_footing = drawn.any(sprite => sprite.opacity == 1.0 and sprite.shapes[0].fill != :clear)

    // A path is written to the nearest tenth, so a foot that's on the coastline may have either.
    is_right =
      has_footing == land.has(foot) or land.edges.any(((a, b)) => distance_to(foot, a, b) < 0.1)
    if has_ripple == has_footing or not is_right { wrong.push(foot) }
  }

  wrong
}

test "on every crossing, a post has a footing on the land that's drawn, and a ripple at sea" {
  set_time_limit(120s)
  var wrong = List<Text>()
  for crossing in every_crossing() {
    chart = Chart(crossing)
    land = Coast.of(chart, Continent.all)
    for size in crossing.letters_needed()..=80 by 3 {
      if not wrong_feet(chart, land, Message("A".repeat(size))).is_empty() {
        wrong.push(describe(crossing, "{size} letters"))
      }
    }
  }

  expect wrong == []
}

test "under any words, a post has a footing on land, and a ripple at sea" (seed: u32) {
  chart = sample_chart(seed)
  expect wrong_feet(chart, Coast.of(chart, Continent.all), sample_message(seed)) == []
}
