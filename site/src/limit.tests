// Twirls that the cord refuses, since it's at its limit.
import test_tabs { BrowserTab, wait }

import ./picture { canvas, point }
import ./visit { click_times, is_fixed_at, kinks, open, shares, strip }

with test_tabs

fn expect_twirls_right_to_change_nothing(tab: BrowserTab, turns: Str) {
  (figures, gold) = (shares(tab), kinks(tab))
  expect tab.is_disabled("Twirl right")
  tab.press("d")
  tab.scroll_by(canvas, 0.0, 120.0)
  wait(5s)
  expect is_fixed_at(tab, turns) and shares(tab) == figures and kinks(tab) == gold
}

test "a refused twirl leaves the gold that Undo brought back, and one that's taken doesn't" {
  set_time_limit(180s)
  tab = open()
  tab.click("Pull straight")
  wait(5s)
  tab.click("Chase a kink")
  wait(4s)
  click_times(tab, "Twirl right", 12)
  wait(5s)
  tab.click("Undo")
  wait(1s)
  expect_twirls_right_to_change_nothing(tab, "+6")
  expect shares(tab)[0] == "+12.0" and strip(tab) == ["2 kinks", "3 coils reversed"]
  tab.press("a")
  wait(3s)
  expect is_fixed_at(tab, "+5") and strip(tab) == ["No kinks"]
}

test "a refused twirl leaves a kink that was dragged until it stalled" {
  set_time_limit(180s)
  tab = open()
  pixels = picture.pull_straight(tab)
  point(tab, pixels[kinks(tab)[1]])
  tab.pointer_down()
  for bead in [24, 400] {
    point(tab, pixels[bead])
    wait(2s)
  }

  tab.pointer_up()
  expect strip(tab) == ["1 kink", "9 coils reversed"]
  expect_twirls_right_to_change_nothing(tab, "−6")
}
