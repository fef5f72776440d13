import test_tabs { BrowserTab, css, wait }

import ./visit { open, shares, tenths, total }

with test_tabs

test "a new cord that's pulled straight has a coil and a half reversed" {
  set_time_limit(90s)
  tab = open()
  tab.click("New cord")
  tab.click("Pull straight")
  wait(4s)
  expect total(tab) == "0" and shares(tab) == ["+3.0", "0.0", "−3.0"]
  expect tab.texts(css(".coils")) == ["1.5 coils reversed"]
}

test "seven turns to the left reverse three and a half coils" {
  set_time_limit(90s)
  tab = open()
  tab.click("Twirl left")
  tab.click("Pull straight")
  wait(5s)
  expect total(tab) == "−7" and shares(tab)[2] == "−7.0"
  expect tab.texts(css(".coils")) == ["3.5 coils reversed"]
}
