import test_tabs { css, open_tab, wait, BrowserTab }
import ./browsing { fields }
import ./rules/message { Message }

with test_tabs

test "the form's address opens the same form for someone else, and a reload keeps it" {
  tab = open_tab("/")
  tab.type("You are in", "Oceania")
  tab.type("Your message", "tea & cake?")
  tab.click("Copy link")
  link = tab.copied() else panic("a link is copied")
  expect link.starts_with("http") and link.ends_with("{tab.address()}&view=card")

  friend = open_tab(tab.address(), browser: "phone")
  expect (friend.value("You are in"), friend.value("They are in")) == ("oceania", "europe")
  expect friend.value("Your message") == "tea & cake?"

  friend.type("Your message", "")
  wait(1s)
  friend.reload()
  expect friend.value("Your message") == ""
}

test "a mangled link still opens a card" {
  tab = open_tab("/?from=atlantis&to=north_america")
  expect (tab.value("You are in"), tab.value("They are in")) == ("europe", "north_america")
  tab.visit("/?from=asia&to=asia")
  expect (tab.value("You are in"), tab.value("They are in")) == ("europe", "asia")
}

test "a reload straight after steady typing keeps the message" {
  tab = open_tab("/?message=")
  tab.set_frame_rate(4)
  for letter in "home".chars {
    tab.press("{letter}")
    wait(250ms)
  }

  tab.reload()
  expect tab.value("Your message") == "home"
}

fn expect_kept(tab: BrowserTab) {
  before = fields(tab)
  tab.reload()
  expect fields(tab) == before
}

test "straight after each kind of change, a reload gives the same card" {
  set_time_limit(120s)
  tab = open_tab("/")

  // Each of these means something else in an address.
  for words in ["a+b 100% %41", "#1 &to=asia", "é🐋  "] {
    tab.paste("Your message", words)
    expect_kept(tab)
  }

  for (field, entry) in [("You are in", "Asia"), ("They are in", "Africa"), ("Your message", "")] {
    tab.type(field, entry)
    expect_kept(tab)
  }

  for field in ["Your name", "Their name"] {
    tab.paste(field, "é+🐋 #1 &to=asia %41")
    expect_kept(tab)
  }

  tab.click("Swap continents")
  expect_kept(tab)
}

test "a link's names are tidied, and cut to fit their boxes" {
  tab = open_tab("/?sender=A%00%0AB&recipient={"W".repeat(30)}")
  expect (tab.value("Your name"), tab.value("Their name")) == ("A B", "W".repeat(24))
}

test "a line break in a link's message is one space in the box" {
  tab = open_tab("/?message=see+you{each("%0A", "%0D", "%0D%0A")}in+june")
  expect tab.value("Your message") == "see you in june"
  expect tab.name_of(css("#ocean")) == "Monkey bars that read: SEE YOU IN JUNE"
  expect tab.is_visible("Your message reaches Lisbon. She is on her way.")
}

test "a page break in a link's message is a space too, since the box draws nothing for one" {
  expect open_tab("/?message=hi%0Cmum").value("Your message") == "hi mum"
}

test "each of a link's line breaks has a space of its own" {
  expect open_tab("/?message=%0Aa%0D%0A%0D%0Ab%0A%0Dc%0D").value("Your message") == " a  b  c "
}

test "whatever control or blank a link's message has, the bars read as the box does" {
  set_time_limit(120s)
  codes = List.filled_by(33, code => "%{code.hex(2)}")
    + ["%7F", "%C2%85", "%C2%A0", "%E2%80%8B", "%E2%80%A8", "%E2%80%A9", "%EF%BB%BF"]
  tab = open_tab("/")
  var differing = List<Text>()
  for code in codes {
    tab.visit("/?message=i{code}i")
    in_box = Message(tab.value("Your message")).text()
    if tab.name_of(css("#ocean")) != "Monkey bars that read: {in_box}" { differing.push(code) }
  }

  expect differing == []
}
