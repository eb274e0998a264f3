import test_tabs { css, open_blank_tab, open_tab, wait, BrowserTab }
import ./browsing { announced, has_hand_at, is_wearing_coat, saved_poster, white_and_coloured }

with test_tabs

const ordinary_notice = "Your poster is ready. Open it in a browser to see it move."
const hurried_notice = "Your hurried poster is ready. Open it in a browser to see it move."

fn rungs_crossed(tab: BrowserTab) -> Int {
  tab.value("Rungs crossed").to_int() else panic("a slider holds a number")
}

test "she can be paused, hurried, moved and started again" {
  set_time_limit(120s)
  tab = open_tab("/")
  wait(1725ms)
  expect rungs_crossed(tab) == 4
  tab.click("Pause")
  whale = tab.attribute(css("#ocean [data-name=whale]"), "transform")
  wait(1s)
  expect rungs_crossed(tab) == 4
  expect tab.attribute(css("#ocean [data-name=whale]"), "transform") == whale

  tab.click("Hurry, calmly")
  tab.click("Play")
  wait(1s)
  expect rungs_crossed(tab) == 20

  tab.click("Pause")
  tab.type("Rungs crossed", "0")
  expect has_hand_at(tab, -105, -156) and white_and_coloured(tab).1 == 0
  tab.type("Rungs crossed", "30")
  tab.click("Start again")
  expect rungs_crossed(tab) == 0 and tab.is_visible("Pause")
}

test "the slider can't put her on a letter that's still under water" {
  tab = open_tab("/")
  tab.type("Rungs crossed", "30")
  expect has_hand_at(tab, -105, -156)
}

test "with reduced motion, the card shows how each journey ends until Play is pressed" {
  set_time_limit(120s)
  tab = open_blank_tab()
  tab.set_reduced_motion(true)
  tab.visit("/")
  tab.paste("Your message", " to you")
  expect announced(tab) == ["She has arrived in Lisbon. Someone is there to take her coat."]
  expect not is_wearing_coat(tab)
  tab.click("Play")
  tab.click("Swap continents")
  expect has_hand_at(tab, -105, -156)
}

test "the poster has the crossing and the message that are on the card" {
  tab = open_tab("/")
  tab.type("They are in", "Africa")
  tab.type("Your message", "hi")
  file = saved_poster(tab)
  expect tab.downloads().size == 1
  expect file.name == "in-the-event-of-ocean-north-america-to-africa.svg"
  expect file.text().contains("<title>In the Event of Ocean: HI</title>")
  expect file.text().contains(">to Dakar<")
}

fn write_birthday_card() -> BrowserTab {
  tab = open_tab("/?from=europe&to=oceania&sender=Ana&recipient=Grandma&message=")
  tab.paste("Your message", "Happy birthday Grandma, I miss you so much")
  tab
}

test "while she's hurried, the form saves a hurried poster and says so" {
  set_time_limit(120s)
  tab = write_birthday_card()
  tab.click("Hurry, calmly")
  file = saved_poster(tab)
  expect file.name == "in-the-event-of-ocean-europe-to-oceania-hurried.svg"
  expect file.text().contains(`dur="36000ms"`) and file.text().contains(">For Grandma, from Ana<")
  expect tab.is_visible(hurried_notice) and not tab.is_visible(ordinary_notice)
}

test "with the hurry turned off again, the poster is the ordinary one" {
  set_time_limit(120s)
  tab = write_birthday_card()
  before = saved_poster(tab)
  for _ in 0..2 { tab.click("Hurry, calmly") }
  file = saved_poster(tab)
  expect file.name == "in-the-event-of-ocean-europe-to-oceania.svg"
  expect file.text().contains(`dur="108000ms"`) and file == before
  expect tab.is_visible(ordinary_notice) and not tab.is_visible(hurried_notice)
}

test "Pause and the slider make no difference to a hurried poster" {
  set_time_limit(120s)
  tab = open_tab("/?message=SEE YOU IN JUNE")
  tab.set_frame_rate(4)
  tab.click("Hurry, calmly")
  before = saved_poster(tab)
  expect before.text().contains(`dur="18000ms"`)
  wait(2s)
  tab.click("Pause")

  // This rung is on the Y.
  tab.type("Rungs crossed", "42")
  expect tab.value("Rungs crossed") == "42" and saved_poster(tab) == before
}

test "a delivered card's poster isn't hurried by its reader, though a reply's is" {
  set_time_limit(120s)
  tab = open_tab("/?view=card&message=hi")
  before = saved_poster(tab)
  tab.click("Hurry, calmly")
  expect saved_poster(tab) == before and not tab.is_visible(hurried_notice)

  tab.click("Reply")
  tab.click("Hurry, calmly")
  expect saved_poster(tab).name == "in-the-event-of-ocean-europe-to-north-america-hurried.svg"
}

test "with no message, both posters are for you and ask for calm" {
  tab = open_tab("/?message=")
  ordinary = saved_poster(tab)
  tab.click("Hurry, calmly")
  hurried = saved_poster(tab)
  expect hurried.name == "in-the-event-of-ocean-north-america-to-europe-hurried.svg"
  for file in [ordinary, hurried] {
    expect file.text().contains(">For you<")
    expect file.text().contains(">15 letters required. 0 supplied. Remain calm.<")
  }
}
