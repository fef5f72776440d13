// When the timer runs, and when it doesn't.
import test_tabs { becomes_true, css, wait }

import ./visit { open, timer }

with test_tabs

test "a puzzle's timer runs behind the hint and the list, and stops while the tab is hidden" {
  set_time_limit(120s)
  tab = open("/?puzzle=1")
  expect becomes_true(3s, () => timer(tab) == "On hold 0:02")
  tab.click("Hint")
  wait(3s)
  expect tab.is_visible(css(".hint")) and timer(tab) == "On hold 0:05"
  tab.press("escape")
  tab.click("Puzzles")
  wait(3s)
  expect tab.is_visible(css(".puzzle-list")) and timer(tab) == "On hold 0:08"
  tab.click("Close")
  tab.hide()
  wait(20s)
  tab.show()
  wait(200ms)
  expect timer(tab) == "On hold 0:08"
}

test "at five frames a second, the timer runs at half speed" {
  set_time_limit(120s)
  tab = open("/?puzzle=1")
  tab.set_frame_rate(5)
  tab.click("Start again")
  wait(21s)
  expect timer(tab) == "On hold 0:10"
}
