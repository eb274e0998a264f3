import test_tabs { css, open_tab, wait }
import ./browsing { announced, birthday, copied_link, fields, on_phone, saved_poster, skip_to_end }

with test_tabs

test "Reply opens the form turned round, and Back and Forward each start her afresh" {
  set_time_limit(120s)
  tab = on_phone(birthday)
  (link, poster) = (tab.address(), saved_poster(tab).text())
  if each(false, true) { skip_to_end(tab) }
  expect tab.texts(css("button.primary")) == ["Reply"]
  tab.click("Reply")
  expect fields(tab) == ["oceania", "europe", "Grandma", "Ana", ""]
    and tab.is_focused("Your message")
  expect announced(tab) == ["Apia to Måløy is 37 letters. Please begin typing."]
  tab.type("Your message", "thank you")
  expect announced(tab) == ["Type 28 more letters to reach Måløy."]
  tab.click("Hurry, calmly")
  wait(2s)
  tab.click("Pause")

  tab.back()
  expect tab.address() == link and tab.is_visible("For Grandma, from Ana")
  expect tab.value("Rungs crossed") == "0"
  expect announced(tab) == ["A message is on its way from Måløy."]
  wait(2s)
  expect tab.value("Rungs crossed") == "6"
  expect saved_poster(tab).text() == poster

  tab.forward()
  expect fields(tab) == ["oceania", "europe", "Grandma", "Ana", "thank you"]
  expect tab.value("Rungs crossed") == "0"
}

test "a reply can be changed, reloaded and sent, and the card that it answers is still there" {
  set_time_limit(120s)
  tab = on_phone(birthday)
  link = tab.address()
  tab.click("Reply")
  tab.type("You are in", "Asia")
  tab.type("Your name", "Gran")
  tab.type("Your message", "hi")
  expect copied_link(tab) == "/?from=asia&to=europe&sender=Gran&recipient=Ana&message=hi&view=card"
  tab.reload()
  tab.back()
  expect tab.address() == link and tab.is_visible("For Grandma, from Ana")
  expect tab.name_of(css("#ocean")).ends_with("I MISS YOU SO MUCH")
  tab.forward()
  expect fields(tab) == ["asia", "europe", "Gran", "Ana", "hi"]

  // A second reply starts empty.
  tab.back()
  tab.click("Reply")
  expect fields(tab) == ["oceania", "europe", "Grandma", "Ana", ""]
}

test "Forward has all of a reply that was typed faster than the address may change" {
  set_time_limit(120s)
  tab = open_tab("/?view=card&message=hi")
  tab.click("Reply")
  words = "thanks{" ".repeat(150)}x"
  tab.type("Your message", words)
  tab.back()
  wait(2s)
  expect tab.address() == "/?view=card&message=hi"
  tab.forward()
  expect tab.value("Your message") == words
}

test "Reply by the keyboard covers no spot, and nothing of a cut message is left in the form" {
  set_time_limit(120s)
  tab = open_tab("/?view=card&sender=Ana&message={"A".repeat(81)}")
  tab.press_in("Reply", "enter")
  expect fields(tab) == ["europe", "north_america", "", "Ana", ""]
  expect tab.is_focused("Your message") and tab.count(css(".second-click")) == 0
  expect announced(tab) == ["Lisbon to Kitty Hawk is 15 letters. Please begin typing."]

  tab.type("Your message", "hi")
  poster = saved_poster(tab).text()
  expect poster.contains(">For Ana<")
  expect poster.contains(">15 letters required. 2 supplied. Remain calm.<")

  // A click does cover its spot.
  tab.back()
  tab.click("Reply")
  expect tab.count(css(".second-click")) == 1
}
