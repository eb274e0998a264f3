// The page as a whole. Each of its parts has its tests beside it.
import test_tabs { css, open_tab, wait }
import ./browsing { saved_poster }

with test_tabs

test "the longest message plays on a phone, and saves" {
  set_time_limit(120s)
  tab = open_tab("/?from=europe&to=asia&message={"WHALE ".repeat(14)}")
  tab.resize(360, 740)
  wait(3s)
  expect not tab.overflows_horizontally(css("html")) and not tab.overflows_horizontally(css("main"))
  expect saved_poster(tab).body.size < 4_000_000
}

test "nothing that anyone does disturbs her" {
  set_time_limit(120s)
  tab = open_tab("/")
  tab.set_frame_rate(4)
  tab.run_random_steps(40)
}
