import test_tabs { css, open_tab, wait }
import ./art/tracing { boxes }
import ./art/tubing
import ./rules/chart { Chart }
import ./rules/course { Course }
import ./rules/crossing { every_crossing }
import ./rules/geometry { Area }
import ./rules/journey { duration, swing_time }
import ./rules/message { Message }

// An I's rungs are the furthest from its hyphen.
test "the close-up never leaves out a hyphen that's within its view" {
  set_time_limit(120s)
  for crossing in every_crossing() {
    course = Course(Chart(crossing), Message("I".repeat(63)))
    for i, leg in course.legs {
      hyphen = tubing.hyphen(leg) else continue
      box = boxes(hyphen)[0]
      for progress in 0..=duration(course) by 83 {
        shift = close_up_shift(course, progress)
        corners = [box.at(0, 0), box.at(1, 1)].map(corner => corner * close_up_scale + shift)
        if inset_area.overlaps(Area.around(corners)) {
          expect course.legs_near(course.holds[progress / swing_time], close_up_range).has(i)
        }
      }
    }
  }
}

test "a message that's too short gets the life vest, and one that's long enough gets the coat"
    with test_tabs {
  set_time_limit(120s)
  tab = open_tab("/")
  tab.set_frame_rate(4)
  tab.type("Your message", "hi")
  expect tab.texts(css(".insets li")) == [
    "1 Keep one hand on a rung at all times.",
    "2 Lift feet for whales. Do not mention it.",
    "3 a b c If words run out, put on your life vest.",
  ]
  expect tab.attribute(css("#ocean [data-name=vest]"), "opacity") == "0"
  wait(12s)
  expect tab.attribute(css("#ocean [data-name=vest]"), "opacity") == "1"

  tab.paste("Your message", ", see you soon")
  expect tab.texts(css(".insets p"))[2] == "On arrival, surrender your coat."
  expect tab.attribute(css("#ocean [data-name=vest]"), "opacity") == "0"
}
