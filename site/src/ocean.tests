import test_tabs { css, open_tab, wait }
import ./art/map { zoom_corner }
import ./rules/geometry { point }

with test_tabs

test "on a phone, the zoom buttons don't hide the greeter at the end of a long message" {
  set_time_limit(120s)
  message = "happy birthday darling, sorry about missing dinner again, please kiss mother"
  tab = open_tab("/?from=europe&to=africa&message={message}")
  tab.resize(360, 740)
  greeter = tab.bounding_box(css("#ocean [data-name=friend]"))
  expect not tab.bounding_box("Zoom in").overlaps(greeter)
}

test "at any width, the zoom buttons are off the chart or in the corner that's kept clear" {
  set_time_limit(120s)
  tab = open_tab("/?message=")
  for width in 321..1600 by 40 {
    tab.resize(width, 740)
    (chart, buttons) = (tab.bounding_box(css("#ocean")), tab.bounding_box(css(".zoomable-buttons")))
    top_left = point(buttons.x - chart.x, buttons.y - chart.y) * (1000.0 / chart.width)
    expect (width, not buttons.overlaps(chart) or zoom_corner.has(top_left)) == (width, true)
  }
}

test "80 As have seven hyphens in full view, on a phone and in a wide window" {
  set_time_limit(120s)
  tab = open_tab("/?from=europe&to=africa&message={"a".repeat(80)}")
  tab.set_frame_rate(4)
  wait(6s)
  signs = ["continent", "key", "notice", "arrow"].map(name => "#ocean [data-name={name}]")
  for width in [390, 1600] {
    tab.resize(width, 900)
    chart = tab.bounding_box(css("#ocean"))
    others = tab.bounding_boxes(css("{signs.join(", ")}, .zoomable-buttons"))
    hyphens = tab.bounding_boxes(css("#ocean [data-name=hyphen]"))
    expect hyphens.size == 7 and others.size == 7
    for hyphen in hyphens {
      expect chart.x < hyphen.x < chart.x + chart.width - hyphen.width
      expect chart.y < hyphen.y < chart.y + chart.height - hyphen.height
      expect not others.any(other => other.overlaps(hyphen))
    }
  }
}

test "the page and the poster have the same whale, in the water between Ireland and Iceland" {
  tab = open_tab("/?from=africa&to=europe&message=miss u mum.")
  placement = tab.attribute(css("#ocean [data-name=whale]"), "transform") else panic("it's placed")
  expect placement.starts_with("translate(852.9 307.3)")

  tab.click("Save poster")
  poster = tab.downloads()[0].text()
  drift =
    poster.cut_text(`id="bars"`).0.cut_text(`data-name="whale"`).1 else panic("it has a whale")
  expect drift.contains(`values="852.9 307.3;`)
}
