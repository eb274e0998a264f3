import test_tabs { css, open_tab, wait, BrowserTab }
import ./browsing { saved_poster }

with test_tabs

const ordinary_notice = "Your poster is ready. Open it in a browser to see it move."
const hurried_notice = "Your hurried poster is ready. Open it in a browser to see it move."

fn write_birthday_card() -> BrowserTab {
  tab = open_tab("/?from=europe&to=oceania&sender=Ana&recipient=Grandma&message=")
  tab.paste("Your message", "Happy birthday Grandma, I miss you so much")
  tab
}

test "while she's hurried, the form saves a hurried poster and says so" {
  set_time_limit(120s)
  tab = write_birthday_card()
  tab.click("Hurry, calmly")
  file = saved_poster(tab)
  expect file.name == "in-the-event-of-ocean-europe-to-oceania-hurried.svg"
  expect file.text().contains(`dur="36000ms"`) and file.text().contains(">For Grandma, from Ana<")
  expect tab.is_visible(hurried_notice) and not tab.is_visible(ordinary_notice)
}

test "with the hurry turned off again, the poster is the ordinary one" {
  set_time_limit(120s)
  tab = write_birthday_card()
  before = saved_poster(tab)
  for _ in 0..2 { tab.click("Hurry, calmly") }
  file = saved_poster(tab)
  expect file.name == "in-the-event-of-ocean-europe-to-oceania.svg"
  expect file.text().contains(`dur="108000ms"`) and file == before
  expect tab.is_visible(ordinary_notice) and not tab.is_visible(hurried_notice)
}

test "Pause and the slider make no difference to a hurried poster" {
  set_time_limit(120s)
  tab = open_tab("/?message=SEE YOU IN JUNE")
  tab.set_frame_rate(4)
  tab.click("Hurry, calmly")
  before = saved_poster(tab)
  expect before.text().contains(`dur="18000ms"`)
  wait(2s)
  tab.click("Pause")

  // This rung is on the Y.
  tab.type("Rungs crossed", "42")
  expect tab.value("Rungs crossed") == "42" and saved_poster(tab) == before
}

test "a delivered card's poster isn't hurried by its reader, though a reply's is" {
  set_time_limit(120s)
  tab = open_tab("/?view=card&message=hi")
  before = saved_poster(tab)
  tab.click("Hurry, calmly")
  expect saved_poster(tab) == before and not tab.is_visible(hurried_notice)

  tab.click("Reply")
  tab.click("Hurry, calmly")
  expect saved_poster(tab).name == "in-the-event-of-ocean-europe-to-north-america-hurried.svg"
}
