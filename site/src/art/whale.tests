import ../rules/course { across_atlantic }
import ../rules/crossing { atlantic }
import ./map { framing }

fn depth(typed: Str) -> F64? {
  (chart, course) = (Chart(atlantic()), across_atlantic(typed))
  home(chart, course, framing(chart, course))?.y
}

test "the whale moves out of the way of a route that sags toward it" {
  expect depth("hi") is some(y) and 190.0 < y < 450.0
  expect depth("put the kettle on") is some(moved) and (moved < -100.0 or moved > 550.0)
}
