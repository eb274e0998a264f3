import test_tabs { css, open_blank_tab, open_tab, role, wait, BrowserTab }
import ./browsing {
  announced, birthday, copied_link, has_hand_at, longest_card, on_phone, printed, saved_poster,
  skip_to_end,
}

with test_tabs

test "a copied link delivers the card that was written, and the sender stays at the form" {
  set_time_limit(120s)
  ana = open_tab("/?from=europe&to=oceania&message=")
  ana.set_frame_rate(4)
  ana.type("Your name", "Ana")
  ana.type("Their name", "Grandma")
  ana.paste("Your message", "Happy birthday Grandma, I miss you so much")
  link = copied_link(ana)
  expect ana.count(role(:field, "Your message")) == 1
  ana.reload()
  expect ana.value("Their name") == "Grandma"
  poster = saved_poster(ana).text()
  expect poster.contains(">For Grandma, from Ana<")
  expect poster.contains(">37 letters required. 42 supplied. You are expected.<")
  ana.close()

  tab = on_phone(link)
  expect tab.count(css("select, input:not([type=range])")) == 0
  expect tab.is_visible("For Grandma, from Ana") and not tab.screen().contains("Type")
  expect announced(tab) == ["A message is on its way from Måløy."] and printed(tab) == []
  skip_to_end(tab)
  expect announced(tab) == ["She has arrived in Apia. Grandma is there to take her coat."]
  expect printed(tab) == ["HAPPY BIRTHDAY GRANDMA, I MISS YOU SO MUCH"]
  expect saved_poster(tab).text() == poster
  expect copied_link(tab) == link and tab.address() == link
}

test "a short message is delivered too, and its reader isn't asked for more" {
  set_time_limit(120s)
  tab = open_tab("/?view=card&message=hi")
  tab.set_frame_rate(4)
  expect tab.is_visible("For you")
  expect announced(tab) == ["A message is on its way from Kitty Hawk."] and printed(tab) == []
  wait(12s)
  expect announced(tab)
    == ["She is dangling above the Atlantic. This is normal. The message is 13 letters short."]
  expect printed(tab) == ["HI"]
  expect tab.attribute(css("#ocean [data-name=vest]"), "opacity") == "1"

  tab.visit("/?view=card&message=see+you+in+jun")
  skip_to_end(tab)
  expect announced(tab)[0].ends_with("This is normal. The message is 1 letter short.")

  tab.visit("/?view=card&message=%25%25")
  expect announced(tab) == ["No message was supplied. Remain calm."] and printed(tab) == []
}

test "any address without view=card opens the form" {
  tab = open_tab(each("/?message=hi", "/?view=other&message=hi", "/?view=&message=hi#view=card"))
  expect tab.value("Your message") == "hi" and tab.count(css(".dedication")) == 0
  expect copied_link(tab)
    == "/?from=north_america&to=europe&sender=&recipient=&message=hi&view=card"
}

test "names are delivered as plain text, and only the form apologises" {
  form = open_tab("/?message=")
  form.paste("Your name", "  Zoë   O'Neil ")
  form.paste("Their name", `<b>&"李"</b>`)
  form.paste("Your message", "Tea & cake + 100% me?")
  expect announced(form)[1..] == ["We regret that no tubing is carried for: %"]

  tab = open_tab(copied_link(form), browser: "friend")
  expect tab.texts(css(".dedication")) == [`For <b>&"李"</b>, from Zoë O'Neil`]
  expect tab.name_of(css("#ocean")) == "Monkey bars that read: TEA & CAKE + 100 ME?"
  expect announced(tab).size == 1
  expect saved_poster(tab).text() == saved_poster(form).text()
}

test "a kiss between two words is delivered as a space, which counts like any other" {
  set_time_limit(120s)
  form = open_tab("/?message=")
  form.paste("Your message", "it is 5€50")
  expect announced(form)
    == ["Type 5 more letters to reach Lisbon.", "We regret that no tubing is carried for: €"]
  form.type("Your message", "")
  form.paste("Your message", "see you😘in june")
  expect announced(form)[1..] == ["We regret that no tubing is carried for: 😘"]
  link = copied_link(form)
  form.close()

  tab = on_phone(link)
  skip_to_end(tab)
  expect announced(tab) == ["She has arrived in Lisbon. Someone is there to take her coat."]
  expect printed(tab) == ["SEE YOU IN JUNE"]
  expect saved_poster(tab).text().contains(">15 letters required. 15 supplied. You are expected.<")
}

test "a recipient of three spaces is nobody, and someone takes her coat" {
  set_time_limit(120s)
  tab = on_phone("/?view=card&sender=A%00%0AB&recipient=+++&message=see+you+in+june")
  expect tab.is_visible("From A B")
  skip_to_end(tab)
  expect announced(tab) == ["She has arrived in Lisbon. Someone is there to take her coat."]
}

const landing = "Dear Grandma, we are all well and we miss you very much. We land at Lisbon at 11"

test "a cut message is printed with word of the cut, which its posters have too" {
  set_time_limit(120s)
  form = open_tab("/?message=")
  form.paste("Your message", "{landing}:45. Bring a coat")
  (link, poster) = (copied_link(form), saved_poster(form).text())
  form.click("Hurry, calmly")
  hurried = saved_poster(form).text()
  form.close()

  tab = on_phone(link)
  expect not tab.screen().contains("travel")
  before = top_of_controls(tab)
  skip_to_end(tab)
  expect printed(tab) == [landing.upper_ascii(), "The rest did not travel."]
  expect tab.screen().contains("travel") and top_of_controls(tab) == before
  tab.click("Start again")
  expect printed(tab) == [] and not tab.screen().contains("travel")

  expect saved_poster(tab).text() == poster
  for file in [poster, hurried] {
    expect file.contains(">15 letters required. 80 supplied. The rest did not travel.<")
  }
}

// What may be typed after a row of As, and how that reads if all of it is built.
table Ending    | typed: Str | whole: Str {
  nothing       | ""         | ""
  space         | " "        | ""
  kiss          | "😘"       | ""
  letter        | "b"        | "B"
  two_letters   | "ß"        | "SS"
  word          | " b"       | " B"
  kiss_and_word | "😘B"      | " B"
}

test "wherever a message meets the allowance, its reader gets all of it or is told otherwise" {
  set_time_limit(5m)
  tab = open_blank_tab()
  tab.set_reduced_motion(true)
  start = "A".repeat(each(79, 80))
  for ending in Ending.all {
    tab.visit("/?view=card&message={start}{ending.typed}")
    (whole, lines, poster) = (start + ending.whole, printed(tab), saved_poster(tab).text())
    if whole.size <= 80 {
      expect lines == [whole] and not tab.screen().contains("travel")
      expect poster.contains(" {whole.size} supplied. You are expected.<")
    } else {
      expect lines == [whole[..80].trim(), "The rest did not travel."]
      expect poster.contains(" {lines[0].size} supplied. The rest did not travel.<")
    }
  }
}

test "the longest card fits a phone without scrolling" {
  tab = on_phone(longest_card())
  expect tab.is_visible("For {"W".repeat(24)}, from {"W".repeat(24)}")
  for box in tab.bounding_boxes(css(".dedication, .main-panel, .print, .controls > *")) {
    expect 0.0 <= box.y and box.y + box.height <= 800.0
  }

  expect not tab.overflows_horizontally(css("html, main, .dedication, .announcements, .print"))
}

// Using the slider may scroll the page, so this is measured from the top of the card.
fn top_of_controls(tab: BrowserTab) -> F64 {
  tab.bounding_box(css(".controls")).y - tab.bounding_box(css("main")).y
}

test "the ending is printed under the chart, and doesn't shift the controls" {
  set_time_limit(120s)
  tab = on_phone(longest_card())
  tab.resize(each(390, 1280), 800)
  before = top_of_controls(tab)
  skip_to_end(tab)
  expect printed(tab) == ["W".repeat(80), "The rest did not travel."]
  expect top_of_controls(tab) == before

  chart = tab.bounding_box(css(".main-panel"))
  [print, notice] = tab.bounding_boxes(css(".print p")) else panic("both are printed")
  expect chart.y + chart.height <= print.y and print.y + print.height <= notice.y
  expect notice.y + notice.height <= tab.bounding_box(css(".controls")).y
  expect not tab.overflows_horizontally(css("html, main, .announcements, .print"))
}

test "on a phone, no inset is larger than another" {
  insets = on_phone(each("/", birthday)).bounding_boxes(css(".insets li"))
  expect insets.size == 3
  for inset in insets {
    expect inset.width.is_near(insets[0].width, 0.1) and inset.height == insets[0].height
  }
}

test "whatever its reader presses, the card is the same" {
  set_time_limit(120s)
  tab = on_phone("/?view=card&sender=Ana&message=hi")
  (link, poster) = (tab.address(), saved_poster(tab).text())
  for button in ["Hurry, calmly", "Pause", "Zoom in", "Follow her", "Start again", "Copy link"] {
    tab.click(button)
    tab.press("x")
  }

  skip_to_end(tab)
  expect tab.address() == link and saved_poster(tab).text() == poster
  expect tab.is_visible("From Ana") and printed(tab) == ["HI"]
}

test "nothing that its reader does disturbs her" {
  set_time_limit(120s)
  on_phone("/?view=card&sender=Ana&message=hi").run_random_steps(40)
}

test "with reduced motion, Start again plays a delivered card from the near gate" {
  set_time_limit(120s)
  tab = open_blank_tab()
  tab.set_reduced_motion(true)
  tab.set_frame_rate(4)
  tab.visit("/?view=card&message=hi")
  dangling = "She is dangling above the Atlantic. This is normal. The message is 13 letters short."
  expect announced(tab) == [dangling] and printed(tab) == ["HI"]

  tab.click("Start again")
  expect has_hand_at(tab, -105, -156) and printed(tab) == []
  expect tab.name_of(css(".controls > button:first-child")) == "Pause"
  expect announced(tab) == ["A message is on its way from Kitty Hawk."]
  wait(9s)
  expect announced(tab) == [dangling] and printed(tab) == ["HI"]
}

test "only the sender hears that spaces have filled the message box" {
  set_time_limit(120s)
  form = open_tab("/?message=")
  form.paste("Your message", "hi{" ".repeat(236)}")
  expect announced(form) == ["Type 13 more letters to reach Lisbon."]
  form.type("Your message", "")
  form.paste("Your message", "hi{" ".repeat(237)}")
  expect announced(form)[1..] == ["The message box is full. Any more will not travel."]
  link = copied_link(form)
  form.close()

  tab = on_phone(link)
  skip_to_end(tab)
  expect printed(tab) == ["HI"] and not tab.screen().contains("travel")
  expect saved_poster(tab).text().contains(">15 letters required. 2 supplied. Remain calm.<")
}

test "in Antarctica, Grandma takes her coat and is still a penguin" {
  set_time_limit(120s)
  tab = on_phone(
    "/?view=card&from=south_america&to=antarctica&recipient=Grandma&message=wish you were warmer"
  )
  skip_to_end(tab)
  expect announced(tab) == ["She has arrived in Maitri. Grandma is there to take her coat."]
  expect tab.count(css("#ocean [data-name=penguin]")) == 1
  expect tab.count(css("[data-name=friend]")) == 0

  poster = saved_poster(tab).text()
  chart = poster.cut_text("<use").0
  expect chart.contains(`data-name="penguin"`) and not poster.contains(`data-name="friend"`)
  expect poster.contains(">16 letters required. 20 supplied. You are expected.<")
  expect chart.contains(`dur="66000ms"`)
}

test "an empty card keeps the room of a dangling one, though she never sets out" {
  rooms = ["", "hi"].map(
    message => open_tab("/?view=card&message={message}")
      .attribute(css(".announcements"), "data-room")
  )
  expect rooms == [
    "She is dangling above the Atlantic. This is normal. The message is 15 letters short.",
    "She is dangling above the Atlantic. This is normal. The message is 13 letters short.",
  ]
}
