import test_tabs { css, open_tab }

with test_tabs

test "each letter that's typed is built, with a link that leads to it" {
  tab = open_tab("/")
  tab.type("Your message", "hi mum")
  expect tab.name_of(css("#ocean")) == "Monkey bars that read: HI MUM"
  expect tab.count(css("#ocean [data-name=letter]")) == 5
  expect tab.count(css("#ocean [data-name=link]")) == 5
}

test "the two continents are never the same" {
  tab = open_tab("/")
  tab.type("You are in", "Europe")
  expect (tab.value("You are in"), tab.value("They are in")) == ("europe", "north_america")
  tab.type("They are in", "Asia")
  tab.click("Swap continents")
  expect (tab.value("You are in"), tab.value("They are in")) == ("asia", "europe")
}
