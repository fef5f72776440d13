import test_tabs { css, wait }

import ./visit { click_times, open, shares, strip, tenths, total }

with test_tabs

test "the page opens on a braid of six turns to the left" {
  tab = open()
  expect total(tab) == "−6" and tab.is_visible("Fixed while held")
  [twist, braids, reversed] = shares(tab).map(tenths) else panic("there are three figures")
  expect twist + braids == -60 and braids < -30 and reversed == 0
  expect tab.is_visible("No kinks") and tab.is_disabled("Chase a kink")
}

test "each twirl puts in one turn, until the cord will take no more" {
  set_time_limit(90s)
  tab = open()
  tab.click("New cord")
  expect total(tab) == "0" and shares(tab) == ["0.0", "0.0", "0.0"]
  click_times(tab, "Twirl right", 3)
  tab.click("Twirl left")
  expect tab.is_visible("Twirling")
  wait(2s)
  expect total(tab) == "+2"
  click_times(tab, "Twirl right", 10)
  expect tab.is_disabled("Twirl right") and tab.is_enabled("Twirl left")
}

test "pulling straight turns the braid into reversed coils, and the total never moves" {
  tab = open()
  always(
    () => total(tab) == "−6",
    () => {
      tab.click("Pull straight")
      wait(4s)
      expect shares(tab) == ["0.0", "0.0", "−6.0"] and tab.is_visible("2 kinks")
      tab.click("Ends together")
      wait(1s)
      tab.click("Chase a kink")
      wait(3s)
    },
  )

  expect shares(tab)[2] == "0.0" and tab.is_visible("No kinks")
}

test "the strip rings both ends of the three reversed coils, and their bar is a quarter long" {
  tab = open()
  tab.click("Pull straight")
  wait(4s)
  expect strip(tab) == ["2 kinks", "3 coils reversed"]
  (from, to) = (tab.attribute(css("line.left"), "x1"), tab.attribute(css("line.left"), "x2"))
  expect (to?.to_int() else 0) - (from?.to_int() else 0) == 36
  expect tab.attribute(css(".strip circle:first-of-type"), "cx") == from
  expect tab.attribute(css(".strip circle:last-of-type"), "cx") == to
  (track, bar) = (tab.bounding_box(css(".reversed .bar")), tab.bounding_box(css(".reversed span")))
  expect (bar.width - track.width / 4.0).abs() < 1.0 and (bar.x - track.x - bar.width).abs() < 1.0
}

test "a hanging receiver can't be twirled, spins the turns away, and is picked up at none" {
  set_time_limit(90s)
  tab = open()
  tab.click("Let it hang")
  expect tab.is_visible("Free to spin")
  expect tab.is_disabled("Twirl left") and tab.is_disabled("Twirl right")
  wait(10s)
  tab.click("Pick it up")
  wait(2s)
  expect total(tab) == "0" and tab.is_visible("Let it hang")
}

test "pressing things at random breaks nothing" {
  set_time_limit(120s)
  open().run_random_steps(30)
}
