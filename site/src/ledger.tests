import test_tabs { BrowserTab, becomes_true, css, wait }

import ./visit { open, shares, strip, tenths, total }

with test_tabs

test counted_coils {
  1   => "0.1 coils"
  9   => "0.9 coils"
  10  => "1 coil"
  11  => "1.1 coils"
  20  => "2 coils"
  800 => "80 coils"
}

test "a new cord that's pulled straight has a coil and a half reversed" {
  set_time_limit(90s)
  tab = open()
  tab.click("New cord")
  tab.click("Pull straight")
  wait(4s)
  expect total(tab) == "0" and shares(tab) == ["+3.0", "0.0", "−3.0"]
  expect tab.texts(css(".coils")) == ["1.5 coils reversed"]
  expect tab.has_text(css(".ledger"), "Each reversed coil holds two turns.")
}

test "seven turns to the left reverse three and a half coils" {
  set_time_limit(90s)
  tab = open()
  tab.click("Twirl left")
  tab.click("Pull straight")
  wait(5s)
  expect total(tab) == "−7" and shares(tab)[2] == "−7.0"
  expect tab.texts(css(".coils")) == ["3.5 coils reversed"]
}

test "the strip rings both ends of the three reversed coils, and their bar is a quarter long" {
  tab = open()
  tab.click("Pull straight")
  wait(4s)
  expect strip(tab) == ["2 kinks", "3 coils reversed"]
  (from, to) = (tab.attribute(css("line.left"), "x1"), tab.attribute(css("line.left"), "x2"))
  expect (to?.to_int() else 0) - (from?.to_int() else 0) == 36
  expect tab.attribute(css(".strip circle:first-of-type"), "cx") == from
  expect tab.attribute(css(".strip circle:last-of-type"), "cx") == to
  (track, bar) = (tab.bounding_box(css(".reversed .bar")), tab.bounding_box(css(".reversed span")))
  expect (bar.width - track.width / 4.0).abs() < 1.0 and (bar.x - track.x - bar.width).abs() < 1.0
}

// The count is shown just when there's gold on the strip, and is half the figure's size.
fn is_count_true(tab: BrowserTab) -> Bool {
  counts = tab.texts(css(".coils"))
  if tab.count(css("line.left")) == 0 { return counts.is_empty() }
  [count] = counts else return false
  coils = count.cut(' ').0.to_float() else return false
  (20.0 * coils + F64(tenths(shares(tab)[2]))).abs() < 1.5
}

test "the count of coils agrees with the figure, from the first piece that reverses to the last" {
  set_time_limit(120s)
  tab = open()
  tab.click("New cord")
  always(
    () => is_count_true(tab),
    () => {
      tab.click("Pull straight")
      tab.set_frame_rate(30)
      expect becomes_true(3s, () => tab.count(css(".coils")) == 1)
      expect tab.texts(css(".coils"))[0].starts_with("0.")
      tab.set_frame_rate(10)
      wait(1s)
      tab.click("Chase a kink")
      expect becomes_true(4s, () => tab.is_visible("No kinks"))
    },
  )
}
