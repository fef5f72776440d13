import test_tabs { BrowserTab, wait }

import ./picture { canvas }
import ./visit { open, total }

with test_tabs

// Scrolls down by each of these, or up if it's negative, and reads the turns once they've settled.
fn turns_after(tab: BrowserTab, steps: [F64]) -> Text {
  for step in steps { tab.scroll_by(canvas, 0.0, step) }
  wait(1s)
  total(tab)
}

test "a notch of the wheel is one twirl, and small steps add up to one" {
  tab = open()
  tab.scroll_by(canvas, 0.0, 120.0)
  wait(1s)
  expect total(tab) == "−5"
  for _ in 0..5 { tab.scroll_by(canvas, 0.0, -20.0) }
  wait(1s)
  expect total(tab) == "−6"
}

test "part of a scroll one way doesn't swallow a notch the other way" {
  set_time_limit(90s)
  tab = open()
  tab.scroll_by(canvas, 0.0, -60.0)
  wait(3s)
  expect total(tab) == "−6"
  expect turns_after(tab, [120.0]) == "−5"
  expect turns_after(tab, [60.0, -120.0]) == "−6"
  expect turns_after(tab, [-20.0; 5]) == "−7"
}

test "after part of a scroll either way, a twirl takes 90 in one direction, and no more or less" {
  set_time_limit(180s)
  tab = open()
  tab.click("New cord")
  for (way, twirled) in [(1.0, "+1"), (-1.0, "−1")] {
    for left_over in [1.0, 45.0, 89.0] {
      expect turns_after(tab, [-way * left_over, way * 50.0, way * 39.0]) == "0"

      // A trackpad also sends steps that go only sideways.
      tab.scroll_by(canvas, 30.0, 0.0)
      expect turns_after(tab, [way]) == twirled
      expect turns_after(tab, [way * left_over, -way * 90.0]) == "0"
    }
  }
}

test "New cord doesn't forget part of a scroll" {
  set_time_limit(90s)
  tab = open()
  tab.scroll_by(canvas, 0.0, 60.0)
  tab.click("New cord")
  tab.scroll_by(canvas, 0.0, 60.0)
  wait(2s)
  expect total(tab) == "+1"
}
