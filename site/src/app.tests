import test_tabs { css, open_blank_tab, open_tab, wait, BrowserTab }
import ./browsing { announced, saved_poster }

with test_tabs

test "each letter that's typed is built, with a link that leads to it" {
  tab = open_tab("/")
  tab.type("Your message", "hi mum")
  expect tab.name_of(css("#ocean")) == "Monkey bars that read: HI MUM"
  expect tab.count(css("#ocean [data-name=letter]")) == 5
  expect tab.count(css("#ocean [data-name=link]")) == 5
}

test "a new letter rises from the sea, while the others stay up" {
  tab = open_tab("/?message=hi")
  risen = css("#ocean .rising[transform='translate(0 0)'] [data-name=letter]")
  wait(1s)
  tab.press("t")
  wait(300ms)
  expect tab.count(risen) == 2
  wait(400ms)
  expect tab.count(risen) == 3
}

test "the two continents are never the same" {
  tab = open_tab("/")
  tab.type("You are in", "Europe")
  expect (tab.value("You are in"), tab.value("They are in")) == ("europe", "north_america")
  tab.type("They are in", "Asia")
  tab.click("Swap continents")
  expect (tab.value("You are in"), tab.value("They are in")) == ("asia", "europe")
}

fn has_hand_at(tab: BrowserTab, x: Int, y: Int) -> Bool {
  tab.count(css("#ocean [data-name=hand][transform^='translate({x} {y})']")) > 0
}

// How many strokes are still white, and how many are coloured from end to end.
fn white_and_coloured(tab: BrowserTab) -> (Int, Int) {
  strokes = "#ocean [data-name=paint] path"
  (
    tab.count(css("{strokes}[stroke-dashoffset='1.01']")),
    tab.count(css("{strokes}[stroke-dashoffset='0']")),
  )
}

test "she colours each stroke as she goes, and ends with a hand on the last rung" {
  set_time_limit(120s)
  tab = open_tab("/")
  tab.type("Your message", "hi")
  expect white_and_coloured(tab) == (6, 0)
  expect has_hand_at(tab, -105, -156)

  // The H takes 0.6 s to rise. It's five swings away, and its first stroke takes two more.
  wait(2450ms)
  expect white_and_coloured(tab) == (5, 1)
  wait(6s)
  expect white_and_coloured(tab) == (0, 6)
  expect has_hand_at(tab, 170, 0)
}

test "deleting the bars from under her leaves her on the last rung that remains" {
  set_time_limit(120s)
  tab = open_tab("/")
  tab.type("Your message", "hi")
  wait(9s)
  tab.press("backspace")
  expect has_hand_at(tab, 80, 0) and white_and_coloured(tab) == (0, 3)
  tab.press("backspace")
  expect has_hand_at(tab, -105, -156)
}

fn is_wearing_coat(tab: BrowserTab) -> Bool {
  tab.attribute(css("#ocean [data-name=coat]"), "transform")
    == tab.attribute(css("#ocean [data-name=cardigan]"), "transform")
}

test "one letter short she keeps her coat, and with that letter someone takes it" {
  set_time_limit(120s)
  tab = open_tab("/")
  tab.set_frame_rate(4)
  tab.type("Your message", "see you in jun")
  wait(45s)
  expect has_hand_at(tab, 1380, 0) and is_wearing_coat(tab)
  tab.press("e")
  wait(10s)
  expect has_hand_at(tab, 1605, -156) and not is_wearing_coat(tab)
  expect tab.count(css("#ocean [data-name=link] path[d='M1478 0 1605 -156']")) == 1
  expect tab.count(css("#ocean [data-name=welcome][transform*='rotate(92)']")) == 1
  tab.press("backspace")
  expect has_hand_at(tab, 1380, 0) and is_wearing_coat(tab)
}

test "in Antarctica she's met by a penguin" {
  tab = open_tab("/")
  expect tab.count(css("#ocean [data-name=friend]")) == 1
  tab.type("They are in", "Antarctica")
  expect tab.count(css("#ocean [data-name=friend]")) == 0
  expect tab.count(css("#ocean [data-name=penguin]")) == 1
}

test "the signs give the continents, the distance and the letters that are missing" {
  tab = open_tab("/")
  tab.type("Your message", "hi")
  expect tab.texts(css("#ocean :not([data-name=missing]) > text")) == [
    "NORTH AMERICA", "from Kitty Hawk", "EUROPE", "to Lisbon", "Atlantic, 5,732 km",
    "1 letter = 400 km", "N", "13 MORE LETTERS",
  ]
  expect tab.texts(css("#ocean [data-name=missing]")).join(" ") == "3 4 5 6 7 8 9 10 11 12 13 14 15"

  tab.type("You are in", "Asia")
  tab.type("They are in", "South America")
  expect tab.texts(css("#ocean :not([data-name=missing]) > text")) == [
    "ASIA", "from Choshi", "SOUTH AMERICA", "to Valparaíso", "Pacific, 17,039 km",
    "1 letter = 400 km", "N", "41 MORE LETTERS",
  ]
}

test "each stage of the journey is announced" {
  set_time_limit(120s)
  tab = open_tab("/")
  tab.set_frame_rate(4)
  tab.type("Your message", " ".repeat(20))
  expect announced(tab) == ["Kitty Hawk to Lisbon is 15 letters. Please begin typing."]
  tab.type("Your message", "see you in jun")
  expect announced(tab) == ["Type 1 more letter to reach Lisbon."]
  wait(45s)
  expect announced(tab)
    == ["She is dangling above the Atlantic. This is normal. Type 1 more letter to reach Lisbon."]
  tab.press("e")
  expect announced(tab) == ["Your message reaches Lisbon. She is on her way."]
  expect tab.count(css("#ocean [data-name=missing]")) == 0
  wait(10s)
  expect announced(tab) == ["She has arrived in Lisbon. Someone is there to take her coat."]

  // A space at the end changes nothing, so it doesn't send her back out to sea.
  tab.press("space")
  expect announced(tab) == ["She has arrived in Lisbon. Someone is there to take her coat."]
}

test "a closing space counts only once a letter follows it" {
  tab = open_tab("/?message=SEE YOU SOON!")
  tab.press("space")
  expect announced(tab) == ["Type 2 more letters to reach Lisbon."]
  tab.press("x")
  expect announced(tab) == ["Your message reaches Lisbon. She is on her way."]
}

test "the card says what it has had to leave out" {
  tab = open_tab("/")
  tab.type("Your message", "")
  tab.paste("Your message", "🐋 " + "a".repeat(81))
  expect announced(tab)[1..] == [
    "We regret that no tubing is carried for: 🐋",
    "Your allowance is 80 letters. The rest will not travel.",
  ]
  expect tab.count(css("#ocean [data-name=letter]")) == 80
}

test "what's left out is named as it was typed, and the rest says the same" {
  tab = open_tab("/?message=")
  tab.paste("Your message", "안녕 it´s ½ way")
  expect announced(tab)[1..] == ["We regret that no tubing is carried for: 안 녕 ½"]
  expect tab.name_of(css("#ocean")) == "Monkey bars that read: IT'S WAY"
}

test "a message that's too short gets the life vest, and one that's long enough gets the coat" {
  set_time_limit(120s)
  tab = open_tab("/")
  tab.set_frame_rate(4)
  tab.type("Your message", "hi")
  expect tab.texts(css(".insets li")) == [
    "1 Keep one hand on a rung at all times.",
    "2 Lift feet for whales. Do not mention it.",
    "3 a b c If words run out, put on your life vest.",
  ]
  expect tab.attribute(css("#ocean [data-name=vest]"), "opacity") == "0"
  wait(12s)
  expect tab.attribute(css("#ocean [data-name=vest]"), "opacity") == "1"

  tab.paste("Your message", ", see you soon")
  expect tab.texts(css(".insets p"))[2] == "On arrival, surrender your coat."
  expect tab.attribute(css("#ocean [data-name=vest]"), "opacity") == "0"
}

fn rungs_crossed(tab: BrowserTab) -> Int {
  tab.value("Rungs crossed").to_int() else panic("a slider holds a number")
}

test "she can be paused, hurried, moved and started again" {
  set_time_limit(120s)
  tab = open_tab("/")
  wait(1725ms)
  expect rungs_crossed(tab) == 4
  tab.click("Pause")
  whale = tab.attribute(css("#ocean [data-name=whale]"), "transform")
  wait(1s)
  expect rungs_crossed(tab) == 4
  expect tab.attribute(css("#ocean [data-name=whale]"), "transform") == whale

  tab.click("Hurry, calmly")
  tab.click("Play")
  wait(1s)
  expect rungs_crossed(tab) == 20

  tab.click("Pause")
  tab.type("Rungs crossed", "0")
  expect has_hand_at(tab, -105, -156) and white_and_coloured(tab).1 == 0
  tab.type("Rungs crossed", "30")
  tab.click("Start again")
  expect rungs_crossed(tab) == 0 and tab.is_visible("Pause")
}

test "the slider can't put her on a letter that's still under water" {
  tab = open_tab("/")
  tab.type("Rungs crossed", "30")
  expect has_hand_at(tab, -105, -156)
}

test "with reduced motion, the card shows how each journey ends until Play is pressed" {
  set_time_limit(120s)
  tab = open_blank_tab()
  tab.set_reduced_motion(true)
  tab.visit("/")
  tab.paste("Your message", " to you")
  expect announced(tab) == ["She has arrived in Lisbon. Someone is there to take her coat."]
  expect not is_wearing_coat(tab)
  tab.click("Play")
  tab.click("Swap continents")
  expect has_hand_at(tab, -105, -156)
}

test "the poster has the crossing and the message that are on the card" {
  tab = open_tab("/")
  tab.type("They are in", "Africa")
  tab.type("Your message", "hi")
  tab.click("Save poster")
  [file] = tab.downloads() else panic("one file is saved")
  expect file.name == "in-the-event-of-ocean-north-america-to-africa.svg"
  expect file.text().contains("<title>In the Event of Ocean: HI</title>")
  expect file.text().contains(">to Dakar<")
}

test "the form's address opens the same form for someone else, and a reload keeps it" {
  tab = open_tab("/")
  tab.type("You are in", "Oceania")
  tab.type("Your message", "tea & cake?")
  tab.click("Copy link")
  link = tab.copied() else panic("a link is copied")
  expect link.starts_with("http") and link.ends_with("{tab.address()}&view=card")

  friend = open_tab(tab.address(), browser: "phone")
  expect (friend.value("You are in"), friend.value("They are in")) == ("oceania", "europe")
  expect friend.value("Your message") == "tea & cake?"

  friend.type("Your message", "")
  wait(1s)
  friend.reload()
  expect friend.value("Your message") == ""
}

test "a mangled link still opens a card" {
  tab = open_tab("/?from=atlantis&to=north_america")
  expect (tab.value("You are in"), tab.value("They are in")) == ("europe", "north_america")
  tab.visit("/?from=asia&to=asia")
  expect (tab.value("You are in"), tab.value("They are in")) == ("europe", "asia")
}

test "the chart says so when north is far from the top" {
  tab = open_tab("/")
  expect tab.texts(css("[data-name=notice]")).is_empty()
  tab.click("Swap continents")
  expect tab.texts(css("[data-name=notice]")) == ["The Earth has been turned for your comfort."]
}

test "the longest message plays on a phone, and saves" {
  set_time_limit(120s)
  tab = open_tab("/?from=europe&to=asia&message={"WHALE ".repeat(14)}")
  tab.resize(360, 740)
  wait(3s)
  expect not tab.overflows_horizontally(css("html")) and not tab.overflows_horizontally(css("main"))
  expect saved_poster(tab).body.size < 4_000_000
}

test "nothing that anyone does disturbs her" {
  set_time_limit(120s)
  tab = open_tab("/")
  tab.set_frame_rate(4)
  tab.run_random_steps(40)
}
