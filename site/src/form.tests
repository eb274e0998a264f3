import test_tabs { css, open_tab, BrowserTab }

with test_tabs

fn says_some_is_lost(tab: BrowserTab) -> Bool {
  tab.has_text(css(".announcements"), "will not travel")
}

test "the card says so when the field cuts a paste short" {
  tab = open_tab("/?message=")
  tab.paste("Your message", "привет ".repeat(34) + "love, anna")
  expect tab.name_of(css("#ocean")) == "Monkey bars that read: LO"
  expect says_some_is_lost(tab)
}

test "whatever fills the field, the last word is built or the card says that some is lost" {
  set_time_limit(120s)
  tab = open_tab("/?message=")
  for filler in ["a", " ", "я", "🐋", "👩‍👩‍👧", "\u{ad}"] {
    for count in [20, 30, 119, 237, 300] {
      tab.type("Your message", "")
      tab.paste("Your message", "i{filler.repeat(count)} end")
      is_built = tab.name_of(css("#ocean")).ends_with(" END")
      expect (filler, count, says_some_is_lost(tab)) == (filler, count, not is_built)
    }
  }
}

fn continents(tab: BrowserTab) -> (Text, Text) {
  (tab.value("You are in"), tab.value("They are in"))
}

test "arrowing past their continent on the way to yours leaves them where they were" {
  tab = open_tab("/?message=")
  for _ in 0..3 { tab.press_in("You are in", "down") }
  expect continents(tab) == ("africa", "europe")
}
