import test_tabs { css, open_tab, wait, BrowserTab }
import ./art/tracing { boxes, numbers, rung_middles }
import ./browsing {
  announced, has_hand_at, is_wearing_coat, last_rung, saved_poster, skip_to_end, white_and_coloured,
}
import ./rules/chart { Chart }
import ./rules/course { Course }
import ./rules/crossing { Crossing }
import ./rules/geometry { Point, distance }
import ./rules/message { Message }

with test_tabs

const main_picture = "#ocean"
const close_up = "#close_up > svg > g:last-child"

test "each letter that's typed is built, with a link that leads to it" {
  tab = open_tab("/")
  tab.type("Your message", "hi mum")
  expect tab.name_of(css("#ocean")) == "Monkey bars that read: HI MUM"
  expect tab.count(css("#ocean [data-name=letter]")) == 5
  expect tab.count(css("#ocean [data-name=link]")) == 5
}

test "a new letter rises from the sea, while the others stay up" {
  tab = open_tab("/?message=hi")
  risen = css("#ocean .rising[transform='translate(0 0)'] [data-name=letter]")
  wait(1s)
  tab.press("t")
  wait(300ms)
  expect tab.count(risen) == 2
  wait(400ms)
  expect tab.count(risen) == 3
}

test "she colours each stroke as she goes, and ends with a hand on the last rung" {
  set_time_limit(120s)
  tab = open_tab("/")
  tab.type("Your message", "hi")
  expect white_and_coloured(tab) == (6, 0)
  expect has_hand_at(tab, -105, -156)

  // The H takes 0.6 s to rise. It's five swings away, and its first stroke takes two more.
  wait(2450ms)
  expect white_and_coloured(tab) == (5, 1)
  wait(6s)
  expect white_and_coloured(tab) == (0, 6)
  expect has_hand_at(tab, 170, 0)
}

test "deleting the bars from under her leaves her on the last rung that remains" {
  set_time_limit(120s)
  tab = open_tab("/")
  tab.type("Your message", "hi")
  wait(9s)
  tab.press("backspace")
  expect has_hand_at(tab, 80, 0) and white_and_coloured(tab) == (0, 3)
  tab.press("backspace")
  expect has_hand_at(tab, -105, -156)
}

test "one letter short she keeps her coat, and with that letter someone takes it" {
  set_time_limit(120s)
  tab = open_tab("/")
  tab.set_frame_rate(4)
  tab.type("Your message", "see you in jun")
  wait(45s)
  expect has_hand_at(tab, 1380, 0) and is_wearing_coat(tab)
  tab.press("e")
  wait(10s)
  expect has_hand_at(tab, 1605, -156) and not is_wearing_coat(tab)
  expect tab.count(css("#ocean [data-name=link] path[d='M1478 0 1605 -156']")) == 1
  expect tab.count(css("#ocean [data-name=welcome][transform*='rotate(92)']")) == 1
  tab.press("backspace")
  expect has_hand_at(tab, 1380, 0) and is_wearing_coat(tab)
}

test "in Antarctica she's met by a penguin" {
  tab = open_tab("/")
  expect tab.count(css("#ocean [data-name=friend]")) == 1
  tab.type("They are in", "Antarctica")
  expect tab.count(css("#ocean [data-name=friend]")) == 0
  expect tab.count(css("#ocean [data-name=penguin]")) == 1
}

fn attribute(tab: BrowserTab, selector: Str, name: Str) -> Text {
  tab.attribute(css(selector), name) else panic("the element has this attribute")
}

fn shift(tab: BrowserTab, selector: Str) -> Point {
  values = numbers(attribute(tab, selector, "transform").cut(')').0.replace("translate(", ""))
  point(values[0], values[1])
}

// A letter is drawn through a window, which mustn't move or scale it.
fn is_plain_window(tab: BrowserTab, selector: Str) -> Bool {
  shown = numbers(attribute(tab, selector, "viewBox"))
  place =
    numbers(["x", "y", "width", "height"].map(name => attribute(tab, selector, name)).join(" "))
  [0, 1, 2, 3].all(i => shown[i].is_near(place[i], 0.1))
}

// The rungs that are in place on the page: those of a letter that's up, or a link that's solid.
fn rungs_in(tab: BrowserTab, picture: Str) -> List<Point> {
  var rungs: List<Point> = [point(-105, -156)]  // This is the departure gate's.
  for i in 1..=tab.count(css("{picture} > *")) {
    part = "{picture} > :nth-child({i})"
    (letter, link) = ("{part} [data-name=rungs]", "{part}[opacity='1'] > [data-name=link]")
    for sprite in [letter, link].filter(selector => tab.count(css(selector)) == 1) {
      if sprite == letter {
        expect is_plain_window(tab, part)
        if shift(tab, "{part} > .rising") != point(0, 0) { continue }
      }

      offset = shift(tab, sprite)
      rungs.append(
        rung_middles(attribute(tab, "{sprite} > :last-child", "d")).map(at => at + offset)
      )
    }
  }

  rungs
}

fn has_grip(tab: BrowserTab, picture: Str) -> Bool {
  hands = [1, 2].map(i => shift(tab, "{picture} > [data-name=hand]:nth-last-child({i})"))
  rungs_in(tab, picture).any(rung => hands.any(hand => distance(hand, rung) < 0.2))
}

// This looks at once, and again while a new letter is still rising.
fn expect_grip(tab: BrowserTab) {
  for _ in 0..2 {
    expect has_grip(tab, main_picture)
    expect has_grip(tab, close_up)
    wait(400ms)
  }
}

test "her hand stays on a drawn rung as the route bends, stacks and straightens" {
  set_time_limit(120s)
  tab = open_tab("/?from=europe&to=africa&message=miss u mum")
  tab.set_frame_rate(10)
  expect_grip(tab)

  // She starts on the first link, or on a letter that will change rows.
  tab.type("Rungs crossed", each("2", "70"))

  // These reach land, make an arch, and then make two rows and three.
  for more in [",", " i", " do", " so much"] {
    tab.paste("Your message", more)
    expect_grip(tab)
  }

  for count in [8, 3, 6, 7] {
    for _ in 0..count { tab.press_in("Your message", "backspace") }
    expect_grip(tab)
  }

  expect tab.value("Your message") == ""
}

test "so it does on the gangway, and when the crossing changes under her" {
  set_time_limit(120s)
  tab = open_tab("/?from=europe&to=africa&message=miss u mum!")
  tab.set_frame_rate(10)
  wait(2s)
  tab.type("Rungs crossed", "{last_rung(tab) - 3}")
  expect_grip(tab)
  tab.type("They are in", "Antarctica")
  expect_grip(tab)
  tab.click("Swap continents")
  expect_grip(tab)
  tab.click("Start again")
  expect_grip(tab)
}

fn hyphens(tab: BrowserTab) -> Int { tab.count(css("#ocean [data-name=hyphen]")) }

test "HI GRANDMOTHER has a hyphen for just as long as its second word is split" {
  tab = open_tab("/?from=europe&to=africa&message=hi grandmother")
  expect hyphens(tab) == 1
  expect tab.name_of(css("#ocean")) == "Monkey bars that read: HI GRANDMOTHER"
  tab.press("backspace")
  expect hyphens(tab) == 0
  tab.press("r")
  expect hyphens(tab) == 1

  tab.type("You are in", "North America")
  tab.type("They are in", "Europe")
  expect hyphens(tab) == 0
  expect announced(tab) == ["Type 1 more letter to reach Lisbon."]
}

test "a hyphen rises with its letter, and the letter's window shows all of it" {
  tab = open_tab("/?from=europe&to=africa&message=hi grandmother")
  window = "#ocean > svg:has([data-name=hyphen])"
  [left, top, width, height] = numbers(attribute(tab, window, "viewBox")) else panic("it's a box")
  air = Area { left, top, width, height }

  m = Course(Chart(Crossing(:europe, :africa)), Message("hi grandmother")).legs[7]
  box = boxes(tubing.hyphen(m) else panic("the M ends its row"))[0]
  rising = "{window} > .rising:has([data-name=hyphen])"
  expect attribute(tab, "{rising} [data-name=letter] > :last-child", "d")
    == tubing.letter(m).shapes[0].path
  expect not air.has(box.at(0, 0) + shift(tab, rising))
  wait(2s)
  expect shift(tab, rising) == point(0, 0) and air.has(box.at(0, 0)) and air.has(box.at(1, 1))
}

test "the chart, the close-up and the poster have the same hyphen" {
  set_time_limit(120s)
  tab = open_tab("/?from=europe&to=africa&message=hi grandmother")
  tab.set_frame_rate(4)
  wait(2s)
  tab.type("Rungs crossed", "90")

  // The poster's close-up is another view of these bars.
  poster = saved_poster(tab).text()
  bars = poster.cut_text(`<g id="bars">`).1 else panic("a poster has bars")
  for picture in [main_picture, close_up] {
    hyphen = "{picture} [data-name=hyphen]"
    turned = attribute(tab, hyphen, "transform")
      .replace(" scale(1)", "")
      .replace(" rotate", `"><g transform="rotate`)
    path = attribute(tab, "{hyphen} > [stroke='#e5281e']", "d")

    // There's no animation in this, so any viewer shows it.
    expect bars.contains(`"hyphen" opacity="1"><g transform="` + turned + `"><path d="` + path)
  }
}

test "a typed hyphen is tubing that she colours, and gets no red one" {
  set_time_limit(120s)
  tab = open_tab("/?from=europe&to=africa&message=hi great-uncle")
  tab.set_frame_rate(4)
  skip_to_end(tab)
  expect hyphens(tab) == 0 and tab.count(css("#ocean [data-name=letter]")) == 13

  // HI has 6 strokes, GREAT has 9, and UNCLE has 6.
  expect tab.count(css("#ocean [data-name=paint] path[stroke-dashoffset='0']")) == 22
}

test "the last post of MISS U MUM. has a footing on Iceland, and the other eight have ripples" {
  tab = open_tab("/?from=africa&to=europe&message=miss u mum.")
  (ripple, footing) = ("[data-name=post] > [stroke='#ffffff']", "[data-name=footing]")
  expect tab.count(css("#ocean [data-name=post]")) == 9
  expect (tab.count(css("#ocean {ripple}")), tab.count(css("#ocean {footing}"))) == (8, 1)
  expect tab.count(css("#ocean > svg:has({ripple}):has(~ svg {footing})")) == 8
}
