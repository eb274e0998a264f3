import ../rules/alphabet { every_letter }
import ../rules/chart { Chart }
import ../rules/continents { Continent }
import ../rules/course { Course }
import ../rules/crossing { Crossing, every_crossing }
import ../rules/journey { Position, settle_time, swing_time }
import ../rules/message { Message }
import ../rules/pose { Pose }
import ../rules/route { sample_chart, sample_message }
import ./passenger { Manner }
import ./tracing { Coast, boxes }

fn far_coast(chart: Chart) -> Coast { Coast(chart, chart.crossing.to).between(-150, 50) }

fn touches(coast: Coast, leg: Leg) -> Bool { coast.is_touched_by(letter(leg).shapes[0]) }

fn ends_ashore(chart: Chart, coast: Coast, typed: Str) -> Bool {
  Course(chart, Message(typed)).legs.last() is some(leg) and touches(coast, leg)
}

fn describe(crossing: Crossing, typed: Str) -> Text {
  "{crossing.from.name} to {crossing.to.name}: {typed}"
}

test "at exactly the length needed, any last letter's tubing touches the far land" {
  set_time_limit(120s)
  var at_sea = List<Text>()
  for crossing in every_crossing() {
    chart = Chart(crossing)
    coast = far_coast(chart)
    for last in every_letter.chars {
      typed = "{".".repeat(crossing.letters_needed() - 1)}{last}"
      if not ends_ashore(chart, coast, typed) { at_sea.push(describe(crossing, typed)) }
    }
  }

  expect at_sea == []
}

// These have the least tubing, at the bottom and at the top, where a lean moves it furthest.
test "so does a closing full stop or apostrophe, at every greater length" {
  set_time_limit(120s)
  var at_sea = List<Text>()
  for crossing in every_crossing() {
    chart = Chart(crossing)
    coast = far_coast(chart)
    for before in crossing.letters_needed()..80 {
      for typed in [".", "'"].map(last => ".".repeat(before) + last) {
        if not ends_ashore(chart, coast, typed) { at_sea.push(describe(crossing, typed)) }
      }
    }
  }

  expect at_sea == []
}

test "each letter of a shorter message rises from the sea, touches no land, and leaves her at sea" {
  set_time_limit(240s)
  var ashore = Set<Text>()
  for crossing in every_crossing() {
    chart = Chart(crossing)
    coasts = Continent.all
      .map(continent => Coast(chart, continent).between(-150, 250))
      .filter(coast => not coast.edges.is_empty())
    for repeated in every_letter.chars {
      course = Course(chart, Message("{repeated}".repeat(crossing.letters_needed() - 1)))
      for i, leg in course.legs {
        tube = letter(leg).shapes[0]
        spots = dangling_from(course, leg.last_hold) + [post_ends(leg).1]
        if coasts.any(coast => coast.is_touched_by(tube) or spots.any(spot => coast.has(spot))) {
          _ = ashore.add(describe(crossing, "letter {i + 1}"))
        }
      }
    }
  }

  expect ashore.keys() == []
}

test "any words end on the far land exactly when there are enough of them" (seed: u32) {
  (chart, message) = (sample_chart(seed), sample_message(seed))
  expect ends_ashore(chart, far_coast(chart), message.text())
    == (message.letters.size * 400 >= chart.crossing.km)
}

test "MISS U MUM stops short of Africa, and a full stop gets there" {
  chart = Chart(Crossing(:europe, :africa))
  expect not ends_ashore(chart, far_coast(chart), "MISS U MUM")
  expect ends_ashore(chart, far_coast(chart), "MISS U MUM.")
}

// The middle of each part of her, once she has come to rest on this hold.
fn dangling_from(course: Course, hold: Int) -> List<Point> {
  pose = Pose(course, Position { progress: hold * swing_time, rested: settle_time })
  passenger.sprites(pose, Manner {}).flat_map(boxes).map(box => box.at(0.5, 0.5))
}

test "DEAR MUM leaves her above the Indian Ocean, and not in Somalia" {
  chart = Chart(Crossing(:asia, :africa))
  (course, africa) = (Course(chart, Message("dear mum")), Coast(chart, :africa))
  expect not dangling_from(course, course.holds.size - 1).any(spot => africa.has(spot))
}

test "SEE YOU IN JUNE is 22 letters short of Samoa, and doesn't end on Alaska" {
  chart = Chart(Crossing(:europe, :oceania))
  expect not ends_ashore(chart, Coast(chart, :north_america), "see you in june")
}
