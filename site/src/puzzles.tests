// Starting a puzzle, playing within its limits, and leaving it.
import test_tabs { BrowserTab, css, wait }

import ./picture { canvas }
import ./visit { click_times, is_fixed_at, open, shares, strip, timer, total }

with test_tabs

fn brief(tab: BrowserTab) -> List<Text> { tab.texts(css(".brief .words > *")) }

test "each address opens its puzzle, in place of the advice, the notepad and New cord" {
  set_time_limit(180s)
  tab = open()
  expect tab.count(css(".advice, .notepad")) == 2 and tab.is_visible("New cord")
  as_new = "As new: 0 turns and no wire reversed"
  puzzles: List<(Text, Text, Text, Text)> = [
    ("1. Hidden braid", "Braids −3.0 or less", "No", "−6"),
    ("2. The office phone", as_new, "4", "−4"),
    ("3. Something from nothing", "Braids +3.0 or more", "No", "0"),
    ("4. Round them up", "Exactly 2 kinks, with at least 6 coils reversed", "No", "−12"),
    ("5. Too tight", as_new, "No", "−24"),
    ("6. Gold tips", "The wire reversed at both ends", "No", "−20"),
    ("7. Twins", "At least 4 kinks", "5", "0"),
    ("8. Inside out", "All the wire reversed", "No", "−6"),
  ]

  for i, (name, goal, twirls, turns) in puzzles {
    tab.visit("/?puzzle={i + 1}")
    expect brief(tab) == [name, goal, "{twirls} twirls left"] and is_fixed_at(tab, turns)
    expect tab.is_enabled("Let it hang") == (i + 1 is 5 | 8)
    expect tab.is_enabled("Twirl left") == (twirls != "No")
    expect tab.count(css(".advice, .notepad")) == 0 and not tab.is_visible("New cord")
    tab.click("Hint")
    expect tab.texts(css(".hint")) == [Puzzle.all[i].hint()]
    expect tab.address() == "/?puzzle={i + 1}"
  }
}

test "any other value opens the call" {
  set_time_limit(120s)
  tab = open("/?puzzle={each("0", "9", "x", "", "03")}")
  expect is_fixed_at(tab, "−6") and tab.is_visible("No kinks") and tab.is_visible("While you wait")
  expect tab.address() == "/"
}

test "every control spends a twirl, none works once they're gone, and Start again restores them" {
  set_time_limit(120s)
  tab = open("/?puzzle=2")
  tab.click("Twirl left")
  expect tab.is_visible("3 twirls left")
  tab.scroll_by(canvas, 0.0, 120.0)
  expect tab.is_visible("2 twirls left")
  tab.press("d")
  expect tab.is_visible("1 twirl left")
  tab.press("d")
  wait(2s)
  expect tab.is_visible("No twirls left") and is_fixed_at(tab, "−2")
  expect tab.is_disabled("Twirl left") and tab.is_disabled("Twirl right")
  for key in ["a", "d", "h"] {
    tab.press(key)
    tab.scroll_by(canvas, 0.0, if key == "a" { -120.0 } else { 120.0 })
    expect is_fixed_at(tab, "−2")
  }

  expect timer(tab) == "On hold 0:02"
  tab.click("Start again")
  expect tab.is_visible("4 twirls left") and is_fixed_at(tab, "−4") and timer(tab) == "On hold 0:00"
}

test "a notch that's dropped because the receiver is too far behind costs nothing" {
  tab = open("/?puzzle=7")
  for _ in 0..4 { tab.scroll_by(canvas, 0.0, 120.0) }
  wait(2s)
  expect is_fixed_at(tab, "+2") and tab.is_visible("3 twirls left")
}

test "a refused twirl doesn't make a smoothed cord kink again" {
  set_time_limit(120s)
  tab = open("/?puzzle=1")
  tab.click("Pull straight")
  wait(2s)
  tab.click("Chase a kink")
  wait(4s)
  tab.press("a")
  wait(1s)
  expect strip(tab) == ["No kinks"]
}

test "leaving a puzzle that the page opened on gives the opening call" {
  set_time_limit(120s)
  tab = open("/?puzzle=6")
  wait(2s)
  tab.click("Leave the puzzle")
  expect is_fixed_at(tab, "−6") and visit.tenths(shares(tab)[1]) < -30
  expect timer(tab) == "On hold 0:00" and tab.address() == "/"
  wait(1s)
  expect strip(tab) == ["No kinks"] and tab.count(css(".done")) == 0
}
