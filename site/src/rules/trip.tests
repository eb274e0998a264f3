import ./crossing { atlantic }

test "an edit leaves her at the gate, though it lengthens the link from there" {
  var trip = Trip(atlantic(), "see you")
  trip.advance(5000, none)
  swings = trip.course.legs[0].link.stops.size
  trip.write("see you in june, or perhaps in july, or whenever the whales allow")
  expect trip.course.legs[0].link.stops.size > swings
  expect trip.journey.position.progress == 0
}
