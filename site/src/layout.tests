// The turns have to be in sight wherever the buttons are.
import test_tabs { BoundingBox, BrowserTab, css, wait }

import ./visit { click_times, is_inside, open, shares, tenths, total }

with test_tabs

fn is_in_sight(tab: BrowserTab, text: Str, window: BoundingBox) -> Bool {
  tab.bounding_boxes(css("dt, dd, p", text: text)).any(box => is_inside(box, window))
}

test "on a phone, the turns are in sight with the buttons" {
  set_time_limit(120s)
  tab = open()
  (width, height) = each((320, 568), (568, 320), (390, 800), (740, 360))
  window = BoundingBox { x: 0.0, y: 0.0, width: F64(width), height: F64(height) }
  tab.resize(width, height)
  tab.click("Pull straight")
  wait(4s)
  expect tab.bounding_boxes(css(".controls button")).count(box => is_inside(box, window)) == 7
  for text in ["−6", "Twist", "0.0", "Braids", "Reversed coils", "−6.0"] {
    expect is_in_sight(tab, text, window)
  }
}

fn is_summary_true(tab: BrowserTab) -> Bool {
  summary = tab.texts(css(".summary dd"))
  turns = tenths(summary[0]) * if summary[0].has('.') { 1 } else { 10 }
  summary == [total(tab)] + shares(tab) and turns == summary[1..].sum(figure => tenths(figure))
}

test "the summary has the ledger's figures, and they add up, whatever the cord is doing" {
  set_time_limit(120s)
  tab = open()
  tab.resize(320, 568)
  always(
    () => is_summary_true(tab),
    () => {
      click_times(tab, "Twirl left", 6)
      for button in [
        "Pull straight", "Ends together", "Let it hang", "Chase a kink", "Pick it up",
      ] {
        tab.click(button)
        wait(1500ms)
        expect not tab.overflows_horizontally(css("html, .summary, .summary div"))
      }
    },
  )
}
