import test_tabs { css, open_tab, BrowserTab }
import ./rules/continents { Continent }

with test_tabs

fn says_some_is_lost(tab: BrowserTab) -> Bool {
  tab.has_text(css(".announcements"), "will not travel")
}

test "the card says so when the field cuts a paste short" {
  tab = open_tab("/?message=")
  tab.paste("Your message", "привет ".repeat(34) + "love, anna")
  expect tab.name_of(css("#ocean")) == "Monkey bars that read: LO"
  expect says_some_is_lost(tab)
}

test "whatever fills the field, the last word is built or the card says that some is lost" {
  set_time_limit(120s)
  tab = open_tab("/?message=")
  for filler in ["a", " ", "я", "🐋", "👩‍👩‍👧", "\u{ad}"] {
    for count in [20, 30, 119, 237, 300] {
      tab.type("Your message", "")
      tab.paste("Your message", "i{filler.repeat(count)} end")
      is_built = tab.name_of(css("#ocean")).ends_with(" END")
      expect (filler, count, says_some_is_lost(tab)) == (filler, count, not is_built)
    }
  }
}

fn continents(tab: BrowserTab) -> (Text, Text) {
  (tab.value("You are in"), tab.value("They are in"))
}

test "arrowing past their continent on the way to yours leaves them where they were" {
  tab = open_tab("/?message=")
  for _ in 0..3 { tab.press_in("You are in", "down") }
  expect continents(tab) == ("africa", "europe")
}

test "wherever the arrows stop, the other continent is as it was, unless that's the one chosen" {
  set_time_limit(120s)
  tab = open_tab("/?from=europe&to=asia&message=")
  (field, other) = each(("You are in", "They are in"), ("They are in", "You are in"))
  (own, theirs) = (tab.value(field), tab.value(other))
  var seen = Set<Text>()
  for key in ["down", "up"] {
    for _ in 1..Continent.all.size {
      tab.press_in(field, key)
      _ = seen.add(tab.value(field))
      expect tab.value(other) == (if tab.value(field) == theirs { own } else { theirs })
    }
  }

  expect seen.size == Continent.all.size
}

test "a crossing that's been turned round stays so, once the field is left or pressed" {
  tab = open_tab("/?from=europe&to=africa&message=")
  tab.press_in("You are in", "down")
  if each(true, false) { tab.focus("Your message") } else { tab.click("You are in") }
  tab.type("You are in", "Asia")
  expect continents(tab) == ("asia", "europe")
}
