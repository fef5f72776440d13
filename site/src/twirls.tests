// Twirls on the page, and those that are refused, by a cord that's at its limit or by a puzzle.
import test_tabs { BrowserTab, wait }

import ./picture { canvas, point }
import ./visit { click_times, is_fixed_at, kinks, open, shares, strip, timer, total }

with test_tabs

test "each twirl puts in one turn, until the cord will take no more" {
  set_time_limit(90s)
  tab = open()
  tab.click("New cord")
  expect total(tab) == "0" and shares(tab) == ["0.0", "0.0", "0.0"]
  click_times(tab, "Twirl right", 3)
  tab.click("Twirl left")
  expect tab.is_visible("Twirling")
  wait(2s)
  expect total(tab) == "+2"
  click_times(tab, "Twirl right", 10)
  expect tab.is_disabled("Twirl right") and tab.is_enabled("Twirl left")
}

fn expect_twirls_right_to_change_nothing(tab: BrowserTab, turns: Str) {
  (figures, gold) = (shares(tab), kinks(tab))
  expect tab.is_disabled("Twirl right")
  tab.press("d")
  tab.scroll_by(canvas, 0.0, 120.0)
  wait(5s)
  expect is_fixed_at(tab, turns) and shares(tab) == figures and kinks(tab) == gold
}

test "a refused twirl leaves the gold that Undo brought back, and one that's taken doesn't" {
  set_time_limit(180s)
  tab = open()
  tab.click("Pull straight")
  wait(5s)
  tab.click("Chase a kink")
  wait(4s)
  click_times(tab, "Twirl right", 12)
  wait(5s)
  tab.click("Undo")
  wait(1s)
  expect_twirls_right_to_change_nothing(tab, "+6")
  expect shares(tab)[0] == "+12.0" and strip(tab) == ["2 kinks", "3 coils reversed"]
  tab.press("a")
  wait(3s)
  expect is_fixed_at(tab, "+5") and strip(tab) == ["No kinks"]
}

test "a refused twirl leaves a kink that was dragged until it stalled" {
  set_time_limit(180s)
  tab = open()
  pixels = picture.pull_straight(tab)
  point(tab, pixels[kinks(tab)[1]])
  tab.pointer_down()
  for bead in [24, 400] {
    point(tab, pixels[bead])
    wait(2s)
  }

  tab.pointer_up()
  expect strip(tab) == ["1 kink", "9 coils reversed"]
  expect_twirls_right_to_change_nothing(tab, "−6")
}

test "every control spends a twirl, none works once they're gone, and Start again restores them" {
  set_time_limit(120s)
  tab = open("/?puzzle=2")
  tab.click("Twirl left")
  expect tab.is_visible("3 twirls left")
  tab.scroll_by(canvas, 0.0, 120.0)
  expect tab.is_visible("2 twirls left")
  tab.press("d")
  expect tab.is_visible("1 twirl left")
  tab.press("d")
  wait(2s)
  expect tab.is_visible("No twirls left") and is_fixed_at(tab, "−2")
  expect tab.is_disabled("Twirl left") and tab.is_disabled("Twirl right")
  for key in ["a", "d", "h"] {
    tab.press(key)
    tab.scroll_by(canvas, 0.0, if key == "a" { -120.0 } else { 120.0 })
    expect is_fixed_at(tab, "−2")
  }

  expect timer(tab) == "On hold 0:02"
  tab.click("Start again")
  expect tab.is_visible("4 twirls left") and is_fixed_at(tab, "−4") and timer(tab) == "On hold 0:00"
}

test "a notch that's dropped because the receiver is too far behind costs nothing" {
  tab = open("/?puzzle=7")
  for _ in 0..4 { tab.scroll_by(canvas, 0.0, 120.0) }
  wait(2s)
  expect is_fixed_at(tab, "+2") and tab.is_visible("3 twirls left")
}

test "a refused twirl doesn't make a smoothed cord kink again" {
  set_time_limit(120s)
  tab = open("/?puzzle=1")
  tab.click("Pull straight")
  wait(2s)
  tab.click("Chase a kink")
  wait(4s)
  tab.press("a")
  wait(1s)
  expect strip(tab) == ["No kinks"]
}
