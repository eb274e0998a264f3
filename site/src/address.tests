import test_tabs { open_tab, wait }

with test_tabs

test "a reload straight after steady typing keeps the message" {
  tab = open_tab("/?message=")
  tab.set_frame_rate(4)
  for letter in "home".chars {
    tab.press("{letter}")
    wait(250ms)
  }

  tab.reload()
  expect tab.value("Your message") == "home"
}
