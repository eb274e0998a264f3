import test_tabs { css, open_tab }

with test_tabs

test "on a phone, the zoom buttons don't hide the greeter at the end of a long message" {
  set_time_limit(120s)
  message = "happy birthday darling, sorry about missing dinner again, please kiss mother"
  tab = open_tab("/?from=europe&to=africa&message={message}")
  tab.resize(360, 740)
  greeter = tab.bounding_box(css("#ocean [data-name=friend]"))
  expect not tab.bounding_box("Zoom in").overlaps(greeter)
}
