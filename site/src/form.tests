import test_tabs { css, open_tab, wait, BrowserTab }
import ./browsing { announced, skip_to_end }
import ./rules/continents { Continent }

with test_tabs

fn says_some_is_lost(tab: BrowserTab) -> Bool {
  tab.has_text(css(".announcements"), "will not travel")
}

test "the card says so when the field cuts a paste short" {
  tab = open_tab("/?message=")
  tab.paste("Your message", "привет ".repeat(34) + "love, anna")
  expect tab.name_of(css("#ocean")) == "Monkey bars that read: LO"
  expect says_some_is_lost(tab)
}

test "whatever fills the field, the last word is built or the card says that some is lost" {
  set_time_limit(120s)
  tab = open_tab("/?message=")
  for filler in ["a", " ", "я", "🐋", "👩‍👩‍👧", "\u{ad}"] {
    for count in [20, 30, 119, 237, 300] {
      tab.type("Your message", "")
      tab.paste("Your message", "i{filler.repeat(count)} end")
      is_built = tab.name_of(css("#ocean")).ends_with(" END")
      expect (filler, count, says_some_is_lost(tab)) == (filler, count, not is_built)
    }
  }
}

fn continents(tab: BrowserTab) -> (Text, Text) {
  (tab.value("You are in"), tab.value("They are in"))
}

test "the two continents are never the same" {
  tab = open_tab("/")
  tab.type("You are in", "Europe")
  expect (tab.value("You are in"), tab.value("They are in")) == ("europe", "north_america")
  tab.type("They are in", "Asia")
  tab.click("Swap continents")
  expect (tab.value("You are in"), tab.value("They are in")) == ("asia", "europe")
}

test "arrowing past their continent on the way to yours leaves them where they were" {
  tab = open_tab("/?message=")
  for _ in 0..3 { tab.press_in("You are in", "down") }
  expect continents(tab) == ("africa", "europe")
}

test "wherever the arrows stop, the other continent is as it was, unless that's the one chosen" {
  set_time_limit(120s)
  tab = open_tab("/?from=europe&to=asia&message=")
  (field, other) = each(("You are in", "They are in"), ("They are in", "You are in"))
  (own, theirs) = (tab.value(field), tab.value(other))
  var seen = Set<Text>()
  for key in ["down", "up"] {
    for _ in 1..Continent.all.size {
      tab.press_in(field, key)
      _ = seen.add(tab.value(field))
      expect tab.value(other) == (if tab.value(field) == theirs { own } else { theirs })
    }
  }

  expect seen.size == Continent.all.size
}

test "a crossing that's been turned round stays so, once the field is left or pressed" {
  tab = open_tab("/?from=europe&to=africa&message=")
  tab.press_in("You are in", "down")
  if each(true, false) { tab.focus("Your message") } else { tab.click("You are in") }
  tab.type("You are in", "Asia")
  expect continents(tab) == ("asia", "europe")
}

test "typing the names doesn't disturb her, and neither a reload nor Swap changes them" {
  set_time_limit(120s)
  tab = open_tab("/?message=SEE YOU IN JUNE")
  tab.set_frame_rate(4)
  wait(2s)
  tab.click("Pause")
  tab.type("Rungs crossed", "42")
  before = her_place(tab)
  expect before.1 == 5
  tab.type("Your name", "Ana")
  tab.type("Their name", "Grandma")
  expect her_place(tab) == before
  expect tab.address().contains("&sender=Ana&recipient=Grandma&")

  tab.reload()
  expect (tab.value("Your name"), tab.value("Their name")) == ("Ana", "Grandma")
  tab.click("Swap continents")
  expect (tab.value("Your name"), tab.value("Their name")) == ("Ana", "Grandma")
}

// Her rung, how many strokes she has coloured, and where she's drawn.
fn her_place(tab: BrowserTab) -> (Text, Int, Text?) {
  (
    tab.value("Rungs crossed"),
    tab.count(css("#ocean [data-name=paint] path[stroke-dashoffset='0']")),
    tab.attribute(css("#ocean [data-name=cardigan]"), "transform"),
  )
}

test "a name's box takes 24 characters, with spaces where they're typed" {
  tab = open_tab("/?message=")
  field = each("Your name", "Their name")
  tab.type(field, "Mary  Ann {"W".repeat(20)}")
  expect tab.value(field) == "Mary  Ann {"W".repeat(14)}"
}

test "the recipient takes her coat, and a name needs no tubing" {
  tab = open_tab("/?message=see you in june&sender=Ana&recipient=李")
  tab.set_frame_rate(4)
  skip_to_end(tab)
  expect announced(tab) == ["She has arrived in Lisbon. 李 is there to take her coat."]
}

test "at 1280 by 800 the box shows all of a birthday greeting, and the page doesn't scroll" {
  tab = open_tab("/?from=europe&to=oceania&sender=Ana&recipient=Grandma&message=")
  tab.resize(1280, 800)
  tab.paste("Your message", "Happy birthday Grandma, I miss you so much")
  expect not tab.overflows_horizontally(css("html, #message"))
  expect tab.bounding_box(css("html")).height <= 800.0
}
