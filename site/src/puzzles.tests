// Starting a puzzle, playing within its limits, and leaving it.
import test_tabs { BrowserTab, css, wait }

import ./visit {
  choose, click_times, is_fixed_at, kinks, open, shares, solved_in, strip, tenths, ticked, timer,
}

with test_tabs

fn brief(tab: BrowserTab) -> List<Text> { tab.texts(css(".brief .words > *")) }

test "each address opens its puzzle, in place of the advice, the notepad and New cord" {
  set_time_limit(180s)
  tab = open()
  expect tab.count(css(".advice, .notepad")) == 2 and tab.is_visible("New cord")
  as_new = "As new: 0 turns and no wire reversed"
  puzzles: List<(Text, Text, Text, Text)> = [
    ("1. Hidden braid", "Braids −3.0 or less", "No", "−6"),
    ("2. The office phone", as_new, "4", "−4"),
    ("3. Something from nothing", "Braids +3.0 or more", "No", "0"),
    ("4. Round them up", "Exactly 2 kinks, with at least 6 coils reversed", "No", "−12"),
    ("5. Too tight", as_new, "No", "−24"),
    ("6. Gold tips", "The wire reversed at both ends", "No", "−20"),
    ("7. Twins", "At least 4 kinks", "5", "0"),
    ("8. Inside out", "All the wire reversed", "No", "−6"),
  ]

  for i, (name, goal, twirls, turns) in puzzles {
    tab.visit("/?puzzle={i + 1}")
    expect brief(tab) == [name, goal, "{twirls} twirls left"] and is_fixed_at(tab, turns)
    expect tab.is_enabled("Let it hang") == (i + 1 is 5 | 8)
    expect tab.is_enabled("Twirl left") == (twirls != "No")
    expect tab.count(css(".advice, .notepad")) == 0 and not tab.is_visible("New cord")
    tab.click("Hint")
    expect tab.texts(css(".hint")) == [Puzzle.all[i].hint()]
    expect tab.address() == "/?puzzle={i + 1}"
  }
}

test "any other value opens the call" {
  set_time_limit(120s)
  tab = open("/?puzzle={each("0", "9", "x", "", "03")}")
  expect is_fixed_at(tab, "−6") and tab.is_visible("No kinks") and tab.is_visible("While you wait")
  expect tab.address() == "/"
}

test "leaving a puzzle that the page opened on gives the opening call" {
  set_time_limit(120s)
  tab = open("/?puzzle=6")
  wait(2s)
  tab.click("Leave the puzzle")
  expect is_fixed_at(tab, "−6") and tenths(shares(tab)[1]) < -30
  expect timer(tab) == "On hold 0:00" and tab.address() == "/"
  wait(1s)
  expect strip(tab) == ["No kinks"] and ticked(tab).is_empty()
}

test "the list gives each puzzle's goal, and choosing one starts it" {
  set_time_limit(120s)
  tab = open()
  for puzzle in Puzzle.all.reversed() {
    choose(tab, puzzle.number())
    expect tab.count(css("dialog")) == 0 and tab.address() == "/?puzzle={puzzle.number()}"
    expect brief(tab)[0] == puzzle.heading() and brief(tab)[1] == puzzle.goal()
  }

  tab.click("Puzzles")
  expect tab.texts(css("li small")) == Puzzle.all.map(puzzle => "{puzzle.goal()}")
  expect tab.texts(css("[aria-current] b")) == ["1. Hidden braid"]
}

test "choosing the puzzle that's being played starts it again" {
  set_time_limit(120s)
  tab = open("/?puzzle=2")
  tab.click("Twirl right")
  tab.click("Chase a kink")
  wait(10s)
  expect is_fixed_at(tab, "−3") and strip(tab)[0] == "2 kinks" and tab.is_visible("3 twirls left")
  choose(tab, 2)
  expect is_fixed_at(tab, "−4") and strip(tab) == ["4 kinks", "5 coils reversed"]
  expect tab.is_visible("4 twirls left") and timer(tab) == "On hold 0:00"
  expect tab.is_disabled("Undo")
}

test "a solved puzzle keeps its limits and its time, and the help leads back to it" {
  set_time_limit(120s)
  tab = open("/?puzzle=1")
  for button in ["Chase a kink", "Ends together"] {
    tab.click(button)
    wait(5s)
  }

  result = solved_in(tab) else panic("it isn't solved")
  for key in ["a", "h", "s"] { tab.press(key) }
  wait(5s)
  expect is_fixed_at(tab, "−6") and strip(tab) == ["2 kinks", "3 coils reversed"]
  expect solved_in(tab) == result
  tab.click("How it works")
  expect tab.texts(css("dialog footer button")) == ["Back to the puzzle"]
}

test "leaving brings back the call's cord, notepad and timer, however many puzzles came between" {
  set_time_limit(120s)
  tab = open()
  tab.click("New cord")
  click_times(tab, "Twirl right", 2)
  wait(2s)
  (figures, time) = (shares(tab), timer(tab))
  choose(tab, 7)
  expect timer(tab) == "On hold 0:00"
  tab.click("Pull straight")
  wait(10s)
  expect strip(tab)[0] == "2 kinks"
  if each(false, true) {
    tab.click("Start again")
    choose(tab, 5)
  }

  tab.click("Leave the puzzle")
  expect is_fixed_at(tab, "+2") and strip(tab) == ["No kinks"] and shares(tab) == figures
  expect time == "On hold 0:02" and timer(tab) == time and tab.address() == "/"
  wait(1s)
  expect timer(tab) == "On hold 0:03" and ticked(tab).is_empty()
}

test "a call that's left in the middle of things goes on from there" {
  set_time_limit(120s)
  tab = open()
  tab.click("Pull straight")
  wait(3s)
  tab.click("Let it hang")
  tab.click("Chase a kink")
  choose(tab, 1)
  wait(5s)
  expect tab.texts(css(".bubble")) == ["…"]
  tab.click("Leave the puzzle")
  expect tab.is_visible("Free to spin") and strip(tab)[0] == "2 kinks"
  expect tab.texts(css(".bubble")) == ["(A chair creaks.)"] and ticked(tab).size == 1
  wait(5s)
  expect strip(tab) == ["No kinks"]
}

test "going back to an earlier address leaves the puzzle as it is, and names it again" {
  set_time_limit(120s)
  tab = open("/?puzzle=1")
  tab.visit("/?puzzle=1#cord")
  choose(tab, 2)
  tab.back()
  expect tab.address() == "/?puzzle=2" and is_fixed_at(tab, "−4")
}
