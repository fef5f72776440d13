import test_tabs { BrowserTab, wait }

import ./picture { canvas }
import ./visit { open, total }

with test_tabs

// Scrolls down by each of these, or up if it's negative, and reads the turns once they've settled.
fn turns_after(tab: BrowserTab, steps: [F64]) -> Text {
  for step in steps { tab.scroll_by(canvas, 0.0, step) }
  wait(1s)
  total(tab)
}

test "part of a scroll one way doesn't swallow a notch the other way" {
  set_time_limit(90s)
  tab = open()
  tab.scroll_by(canvas, 0.0, -60.0)
  wait(3s)
  expect total(tab) == "−6"
  expect turns_after(tab, [120.0]) == "−5"
  expect turns_after(tab, [60.0, -120.0]) == "−6"
  expect turns_after(tab, [-20.0; 5]) == "−7"
}
