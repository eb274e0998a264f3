import ./course { across_atlantic }

fn after_seconds(course: Course, seconds: Int) -> Journey {
  var journey = Journey(course)
  for _ in 0..seconds * 20 { journey.advance(50, :usual) }
  journey
}

fn outcome(typed: Str) -> Stage {
  course = across_atlantic(typed)
  after_seconds(course, 120).position.stage(course)
}

expect outcome("") == :waiting
expect outcome("hi") == :dangling
expect outcome("see you in may") == :dangling
expect outcome("see you in june") == :arrived
expect outcome("see you in june, or perhaps july") == :arrived

expect ending(across_atlantic(each("", "hi", "see you in may"))) == :dangling
expect ending(across_atlantic("see you in june")) == :arrived

test "she waits at the gate until the first letter is up" {
  var journey = Journey(across_atlantic("hi"))
  journey.advance(450, :usual)
  journey.advance(149, :hurried)
  expect journey.position.progress == 0 and journey.height_of(1) < 1.0
  journey.advance(1, :hurried)
  expect journey.position.progress == 4 and journey.height_of(1) == 1.0
}

test "typing on leaves her where she is, and raises only the new letter" {
  (before, after) = (across_atlantic("hi"), across_atlantic("hi t"))
  journey = after_seconds(before, 2)
  typed_on = journey.rebuilt(before, after)
  expect typed_on.position == journey.position
  expect after.legs.map(leg => typed_on.height_of(leg.last_hold)) == [1.0, 1.0, 0.0]
}

test "changing the letter that she's on puts her back on the one before" {
  (before, after) = (across_atlantic("hi"), across_atlantic("ho"))
  expect after_seconds(before, 60).rebuilt(before, after).position.hold() == after.legs[0].last_hold
}

test "she keeps to her letter when the route bends under her" {
  before = across_atlantic("see you in may")
  after = across_atlantic("see you in may, or perhaps in june")
  expect before.legs[10].last_hold != after.legs[10].last_hold
  expect after_seconds(before, 60).rebuilt(before, after).position.hold()
    == after.legs[10].last_hold
}
