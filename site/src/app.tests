import test_tabs { css, open_tab, wait, BrowserTab }

with test_tabs

test "each letter that's typed is built, with a link that leads to it" {
  tab = open_tab("/")
  tab.type("Your message", "hi mum")
  expect tab.name_of(css("#ocean")) == "Monkey bars that read: HI MUM"
  expect tab.count(css("#ocean [data-name=letter]")) == 5
  expect tab.count(css("#ocean [data-name=link]")) == 5
}

test "the two continents are never the same" {
  tab = open_tab("/")
  tab.type("You are in", "Europe")
  expect (tab.value("You are in"), tab.value("They are in")) == ("europe", "north_america")
  tab.type("They are in", "Asia")
  tab.click("Swap continents")
  expect (tab.value("You are in"), tab.value("They are in")) == ("asia", "europe")
}

fn has_hand_at(tab: BrowserTab, x: Int, y: Int) -> Bool {
  tab.count(css("#ocean [data-name=hand][transform^='translate({x} {y})']")) > 0
}

// How many strokes are still white, and how many are coloured from end to end.
fn white_and_coloured(tab: BrowserTab) -> (Int, Int) {
  strokes = "#ocean [data-name=paint] path"
  (
    tab.count(css("{strokes}[stroke-dashoffset='1.01']")),
    tab.count(css("{strokes}[stroke-dashoffset='0']")),
  )
}

test "she colours each stroke as she goes, and ends with a hand on the last rung" {
  tab = open_tab("/")
  tab.type("Your message", "hi")
  expect white_and_coloured(tab) == (6, 0)
  expect has_hand_at(tab, -105, -156)

  // The H takes 0.6 s to rise. It's five swings away, and its first stroke takes two more.
  wait(2450ms)
  expect white_and_coloured(tab) == (5, 1)
  wait(6s)
  expect white_and_coloured(tab) == (0, 6)
  expect has_hand_at(tab, 170, 0)
}

test "deleting the bars from under her leaves her on the last rung that remains" {
  tab = open_tab("/")
  tab.type("Your message", "hi")
  wait(9s)
  tab.press("backspace")
  expect has_hand_at(tab, 80, 0) and white_and_coloured(tab) == (0, 3)
  tab.press("backspace")
  expect has_hand_at(tab, -105, -156)
}

fn is_wearing_coat(tab: BrowserTab) -> Bool {
  tab.attribute(css("#ocean [data-name=coat]"), "transform")
    == tab.attribute(css("#ocean [data-name=cardigan]"), "transform")
}

test "one letter short she keeps her coat, and with that letter someone takes it" {
  tab = open_tab("/")
  tab.set_frame_rate(4)
  tab.type("Your message", "see you in jun")
  wait(45s)
  expect has_hand_at(tab, 1380, 0) and is_wearing_coat(tab)
  tab.press("e")
  wait(10s)
  expect has_hand_at(tab, 1605, -156) and not is_wearing_coat(tab)
  tab.press("backspace")
  expect has_hand_at(tab, 1380, 0) and is_wearing_coat(tab)
}

test "in Antarctica she's met by a penguin" {
  tab = open_tab("/")
  expect tab.count(css("#ocean [data-name=friend]")) == 1
  tab.type("They are in", "Antarctica")
  expect tab.count(css("#ocean [data-name=friend]")) == 0
  expect tab.count(css("#ocean [data-name=penguin]")) == 1
}
