import test_tabs { becomes_true, css, open_blank_tab, open_tab, wait, BoundingBox, BrowserTab }
import ./art/map { zoom_corner }
import ./art/tracing { numbers }
import ./browsing {
  announced, birthday, birthday_form, in_window, longest_card, on_phone, printed, saved_poster,
  skip_to_end,
}
import ./rules/geometry { point }

with test_tabs

test "the signs give the continents, the distance and the letters that are missing" {
  tab = open_tab("/")
  tab.type("Your message", "hi")
  expect tab.texts(css("#ocean :not([data-name=missing]) > text")) == [
    "NORTH AMERICA", "from Kitty Hawk", "EUROPE", "to Lisbon", "Atlantic, 5,732 km",
    "1 letter = 400 km", "N", "13 MORE LETTERS",
  ]
  expect tab.texts(css("#ocean [data-name=missing]")).join(" ") == "3 4 5 6 7 8 9 10 11 12 13 14 15"

  tab.type("You are in", "Asia")
  tab.type("They are in", "South America")
  expect tab.texts(css("#ocean :not([data-name=missing]) > text")) == [
    "ASIA", "from Choshi", "SOUTH AMERICA", "to Valparaíso", "Pacific, 17,039 km",
    "1 letter = 400 km", "N", "41 MORE LETTERS",
  ]
}

test "the chart says so when north is far from the top" {
  tab = open_tab("/")
  expect tab.texts(css("[data-name=notice]")).is_empty()
  tab.click("Swap continents")
  expect tab.texts(css("[data-name=notice]")) == ["The Earth has been turned for your comfort."]
}

test "on a phone, the zoom buttons don't hide the greeter at the end of a long message" {
  set_time_limit(120s)
  message = "happy birthday darling, sorry about missing dinner again, please kiss mother"
  tab = open_tab("/?from=europe&to=africa&message={message}")
  tab.resize(360, 740)
  greeter = tab.bounding_box(css("#ocean [data-name=friend]"))
  expect not tab.bounding_box("Zoom in").overlaps(greeter)
}

test "at any width, the zoom buttons are off the chart or in the corner that's kept clear" {
  set_time_limit(120s)
  tab = open_tab("/?message=")
  for width in 321..1600 by 40 {
    tab.resize(width, 740)
    (chart, buttons) = (tab.bounding_box(css("#ocean")), tab.bounding_box(css(".zoomable-buttons")))
    top_left = point(buttons.x - chart.x, buttons.y - chart.y) * (1000.0 / chart.width)
    expect (width, not buttons.overlaps(chart) or zoom_corner.has(top_left)) == (width, true)
  }
}

test "80 As have seven hyphens in full view, on a phone and in a wide window" {
  set_time_limit(120s)
  tab = open_tab("/?from=europe&to=africa&message={"a".repeat(80)}")
  tab.set_frame_rate(4)
  wait(6s)
  signs = ["continent", "key", "notice", "arrow"].map(name => "#ocean [data-name={name}]")
  for width in [390, 1600] {
    tab.resize(width, 900)
    chart = tab.bounding_box(css("#ocean"))
    others = tab.bounding_boxes(css("{signs.join(", ")}, .zoomable-buttons"))
    hyphens = tab.bounding_boxes(css("#ocean [data-name=hyphen]"))
    expect hyphens.size == 7 and others.size == 7
    for hyphen in hyphens {
      expect chart.x < hyphen.x < chart.x + chart.width - hyphen.width
      expect chart.y < hyphen.y < chart.y + chart.height - hyphen.height
      expect not others.any(other => other.overlaps(hyphen))
    }
  }
}

test "the page and the poster have the same whale, in the water between Ireland and Iceland" {
  tab = open_tab("/?from=africa&to=europe&message=miss u mum.")
  placement = tab.attribute(css("#ocean [data-name=whale]"), "transform") else panic("it's placed")
  expect placement.starts_with("translate(852.9 307.3)")

  poster = saved_poster(tab).text()
  drift =
    poster.cut_text(`id="bars"`).0.cut_text(`data-name="whale"`).1 else panic("it has a whale")
  expect drift.contains(`values="852.9 307.3;`)
}

fn follows(tab: BrowserTab) -> Bool { tab.attribute("Follow her", "aria-pressed") == "true" }

fn is_within(box: BoundingBox, frame: BoundingBox) -> Bool {
  frame.x <= box.x <= frame.x + frame.width - box.width
    and frame.y <= box.y <= frame.y + frame.height - box.height
}

fn shows(tab: BrowserTab, parts: [Str]) -> Bool {
  (frame, buttons) =
    (tab.bounding_box(css(chart_frame)), tab.bounding_box(css(".zoomable-buttons")))
  tab.bounding_boxes(css(parts.map(name => "#ocean [data-name={name}]").join(", ")))
    .all(box => is_within(box, frame) and not box.overlaps(buttons))
}

fn letter_pixels(tab: BrowserTab) -> F64 {
  shown = tab.attribute(css("#ocean"), "viewBox") else panic("the chart has a frame")
  96.0 * tab.bounding_box(css("#ocean")).width / numbers(shown)[2]
}

fn expect_followed(tab: BrowserTab) {
  expect follows(tab) and letter_pixels(tab) >= 40.0
  expect is_within(tab.bounding_box(css(chart_frame)), tab.bounding_box(css("#ocean")))
  expect shows(tab, ["head", "hand", "arm", "coat", "cardigan", "leg"])
}

fn shows_all(tab: BrowserTab) -> Bool {
  becomes_true(
    2s,
    () => tab.bounding_box(css("#ocean")).width <= tab.bounding_box(css(chart_frame)).width + 0.1,
  )
}

test "a birthday card follows her on a phone, as far as the greeter, and its reply doesn't" {
  set_time_limit(120s)
  tab = on_phone(birthday)
  expect_followed(tab)
  skip_to_end(tab)
  wait(2s)
  expect_followed(tab)
  expect shows(tab, ["friend", "welcome"])

  tab.click("Reply")
  expect not follows(tab) and shows_all(tab)
  tab.back()
  expect_followed(tab)
}

test "following starts on only in a delivered card whose letters would be under 24 px" {
  set_time_limit(120s)
  tab = open_tab("/?view=card&message=hi")
  expect not follows(tab)

  // A letter is 24 px tall when the window is 578 px wide.
  for (width, is_small) in [(560, true), (610, false)] {
    tab.resize(width, 900)
    tab.reload()
    expect follows(tab) == is_small
    if is_small { tab.click("Follow her") }
    expect shows_all(tab) and (letter_pixels(tab) < 24.0) == is_small
  }

  expect not follows(on_phone(birthday_form))
}

test "with reduced motion she has arrived, the message is printed and nothing moves" {
  set_time_limit(120s)
  tab = open_blank_tab()
  tab.set_reduced_motion(true)
  tab.resize(390, 800)
  tab.visit(birthday)
  if each(false, true) {
    tab.click("Reply")
    tab.back()
  }

  before = tab.bounding_boxes(css("[data-name=hand], [data-name=whale]"))
  wait(1s)
  expect tab.bounding_boxes(css("[data-name=hand], [data-name=whale]")) == before
  expect not follows(tab) and shows_all(tab)
  expect announced(tab) == ["She has arrived in Apia. Grandma is there to take her coat."]
  expect printed(tab) == ["HAPPY BIRTHDAY GRANDMA, I MISS YOU SO MUCH"]
}

test "she's in view round every switchback of 80 As, and at both ends of the slider" {
  set_time_limit(5m)
  tab = on_phone("/?view=card&from=europe&to=africa&message={"a".repeat(80)}")
  tab.click("Hurry, calmly")
  while printed(tab).is_empty() {
    expect_followed(tab)
    wait(1s)
  }

  tab.click("Pause")
  tab.type("Rungs crossed", "0")
  expect_followed(tab)
  expect printed(tab) == []
  skip_to_end(tab)
  expect_followed(tab)
  expect printed(tab) == ["A".repeat(80)]

  tab.click("Show all")
  expect not follows(tab) and shows_all(tab) and shows(tab, ["letter"])
}

test "in the form she's followed through edits, resizing and Start again, and the poster is the same" {
  set_time_limit(120s)
  tab = open_tab("/?from=europe&to=africa&message=miss u mum")
  tab.set_frame_rate(4)
  poster = saved_poster(tab)
  tab.click("Follow her")
  skip_to_end(tab)
  expect saved_poster(tab) == poster

  for (more, width) in [
    ("!", 320),
    (" so", 1600),
    (" very much, and dad as well", 730),
    (" x", 390),
  ] {
    tab.paste("Your message", more)
    expect_followed(tab)
    tab.resize(width, 800)
    expect_followed(tab)
  }

  tab.click("Start again")
  expect_followed(tab)
  tab.type("They are in", "Oceania")
  expect_followed(tab)
  tab.paste("Your message", "w".repeat(40))
  tab.resize(320, 800)
  expect_followed(tab)
}

type Gesture = zoom_in | zoom_out | arrow_key | drag | double_click | wheel

// She's still at the gate, so the view is against the chart's left edge, where some of these push
// it.
test "zooming or panning by hand stops following, and leaves the chart zoomed" {
  set_time_limit(120s)
  tab = on_phone("/?view=card&message=hi")
  for gesture in Gesture.all {
    tab.click("Start again")
    expect follows(tab)
    match gesture {
      :zoom_in => tab.click("Zoom in")
      :zoom_out => tab.click("Zoom out")
      :arrow_key => tab.press_in(css(chart_frame), "left")
      :drag => {
        tab.finger_down(css(chart_frame), 100, 100)
        tab.finger_move(css(chart_frame), 160, 100)
        tab.finger_up()
      }
      :double_click => tab.double_click(css(chart_frame))
      :wheel => tab.scroll_by(css(chart_frame), 0, 40)
    }

    wait(1s)
    expect (gesture, follows(tab)) == (gesture, false)
    expect gesture == :double_click or letter_pixels(tab) > 20.0
    tab.click("Follow her")
    expect_followed(tab)
  }
}

// Those of these that don't show whole in a window of this size, if the page isn't scrolled.
fn out_of_window(tab: BrowserTab, width: Int, height: Int, targets: List<Text>) -> List<Text> {
  window = BoundingBox {
    x: 0,
    y: tab.bounding_box(css("html")).y,
    width: F64(width),
    height: F64(height),
  }

  targets.filter(
    target => not tab.bounding_boxes(target).all(box => is_within(box, window))
      or tab.count(target) == 0
  )
}

test "on a sideways phone, a birthday card's reader sees her from gate to gate" {
  set_time_limit(5m)
  (width, height) = each((844, 390), (667, 375), (932, 430))
  tab = in_window(birthday, width, height, has_touch: true)
  parts: List<Text> = [css(".dedication"), css(chart_frame), "Follow her", "Reply"]
  expect out_of_window(tab, width, height, parts) == []

  tab.tap("Hurry, calmly")
  while printed(tab).is_empty() {
    expect_followed(tab)
    wait(1s)
  }

  expect_followed(tab)
  expect out_of_window(tab, width, height, parts + [css(".print p")]) == []
  expect tab.bounding_box(css("html")).y == 0.0
}

test "she's found again after a swipe, and is still followed when the phone is turned" {
  set_time_limit(120s)
  tab = in_window(birthday, 844, 390, has_touch: true)
  wait(6s)
  tab.finger_down(css(chart_frame), 100, 150)
  tab.finger_move(css(chart_frame), 100, 40)
  tab.finger_up()
  wait(1s)
  expect not follows(tab)
  tab.tap("Follow her")
  tab.tap("Pause")

  rung = tab.value("Rungs crossed")
  for (width, height) in [(844, 390), (390, 844), (844, 390)] {
    tab.resize(width, height)
    expect_followed(tab)
    expect out_of_window(tab, width, height, [css(chart_frame), "Follow her"]) == []
    expect tab.value("Rungs crossed") == rung and rung != "0"
  }
}

test "the longest card's chart shows on a small sideways phone, and in a low window" {
  set_time_limit(120s)
  tab = in_window(longest_card(), 667, 375, has_touch: true)
  expect out_of_window(tab, 667, 375, [css(".main-panel"), "Follow her", "Reply"]) == []
  expect not tab.overflows_horizontally(css("html, main"))

  tab.resize(1024, 700)
  for card in [longest_card(), "{birthday}"] {
    tab.visit(card)
    expect out_of_window(tab, 1024, 700, [css(".main-panel")]) == []
  }
}
