import test_tabs { wait }

import ./visit { is_fixed_at, open, shares, strip, tenths, ticked, total }

with test_tabs

test "the page opens on a braid of six turns to the left" {
  tab = open()
  expect total(tab) == "−6" and tab.is_visible("Fixed while held")
  [twist, braids, reversed] = shares(tab).map(tenths) else panic("there are three figures")
  expect twist + braids == -60 and braids < -30 and reversed == 0
  expect tab.is_visible("No kinks") and tab.is_disabled("Chase a kink")
}

test "the first game in README.md comes out as shown, for a player who's prompt or one who isn't" {
  set_time_limit(240s)
  (tab, dawdle) = (open(), each(0s, 4s))
  wait(10s + dawdle)
  expect is_fixed_at(tab, "−6") and shares(tab) == ["−2.0", "−4.0", "0.0"]
  steps: List<(Text, Duration, Text)> = [
    ("Pull straight", 5s, "−6 0.0 0.0 −6.0 2 kinks 3 coils reversed"),
    ("Chase a kink", 5s, "−6 −6.0 0.0 0.0 No kinks"),
    ("Ends together", 10s, "−6 −2.0 −4.0 0.0 No kinks"),
    ("Let it hang", 15s, "0.0 0.0 0.0 0.0 No kinks"),
    ("Pick it up", 5s, "0 0.0 0.0 0.0 No kinks"),
  ]

  for (button, time, ledger) in steps {
    tab.click(button)
    wait(time + dawdle)
    expect ([total(tab)] + shares(tab) + strip(tab)).join(" ") == ledger
  }

  expect ticked(tab).size == 3
}

test "pulling straight turns the braid into reversed coils, and the total never moves" {
  tab = open()
  always(
    () => total(tab) == "−6",
    () => {
      tab.click("Pull straight")
      wait(4s)
      expect shares(tab) == ["0.0", "0.0", "−6.0"] and tab.is_visible("2 kinks")
      tab.click("Ends together")
      wait(1s)
      tab.click("Chase a kink")
      wait(3s)
    },
  )

  expect shares(tab)[2] == "0.0" and tab.is_visible("No kinks")
}

test "a hanging receiver can't be twirled, spins the turns away, and is picked up at none" {
  set_time_limit(90s)
  tab = open()
  tab.click("Let it hang")
  expect tab.is_visible("Free to spin")
  expect tab.is_disabled("Twirl left") and tab.is_disabled("Twirl right")
  wait(10s)
  tab.click("Pick it up")
  wait(2s)
  expect total(tab) == "0" and tab.is_visible("Let it hang")
}

test "pressing things at random breaks nothing" {
  set_time_limit(120s)
  open().run_random_steps(30)
}
