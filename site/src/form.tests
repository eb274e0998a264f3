import test_tabs { css, open_tab, BrowserTab }

with test_tabs

fn says_some_is_lost(tab: BrowserTab) -> Bool {
  tab.has_text(css(".announcements"), "will not travel")
}

test "the card says so when the field cuts a paste short" {
  tab = open_tab("/?message=")
  tab.paste("Your message", "привет ".repeat(34) + "love, anna")
  expect tab.name_of(css("#ocean")) == "Monkey bars that read: LO"
  expect says_some_is_lost(tab)
}
