import test_tabs { BrowserTab, becomes_true, css, role, wait }

import ./picture { point }
import ./visit { click_times, is_heard, kinks, open, shares, strip, tenths, ticked, total }

with test_tabs

fn advice(tab: BrowserTab) -> Text { tab.texts(css(".advice"))[0] }

test "following the advice ticks off the whole notepad, and somebody finally speaks" {
  set_time_limit(240s)
  tab = open()
  expect ticked(tab).is_empty() and advice(tab).starts_with("Drag the receiver far away")
  tab.click("Pull straight")
  expect is_heard(tab, "(A chair creaks.)") and ticked(tab) == ["Pull it until it kinks"]
  wait(2s)

  expect advice(tab).starts_with("Drag a ringed kink")
  tab.click("Chase a kink")
  expect becomes_true(5s, () => advice(tab) == "Now let it hang.") and ticked(tab).size == 2
  tab.click("Let it hang")
  expect becomes_true(12s, () => advice(tab) == "Pick the receiver up.") and ticked(tab).size == 3

  tab.click("Ends together")
  click_times(tab, "Twirl right", 6)
  expect becomes_true(9s, () => ticked(tab).size == 4) and tenths(shares(tab)[1]) >= 30

  tab.click("Pull straight")
  for _ in 0..4 {
    expect ticked(tab).size == 4
    click_times(tab, "Twirl left", 7)
    wait(3s)
  }

  expect ticked(tab).size == 5 and advice(tab).starts_with("Let it hang, and chase")
  tab.click("Let it hang")
  tab.click("Chase a kink")
  expect becomes_true(15s, () => tab.is_visible("No kinks"))
  wait(12s)
  expect ticked(tab).size == 5
  tab.click("Pick it up")
  expect is_heard(tab, "“So—” you both say.") and total(tab) == "0" and ticked(tab).size == 6
  expect is_heard(tab, "“No, you.”") and is_heard(tab, "…")
  expect advice(tab) == "They’re still there. Press Puzzles for eight more things to try."
}

// Pulls the cord straight, and drags its second kink until only this many pieces of gold are left.
fn open_with_a_sliver(pieces: Int) -> BrowserTab {
  tab = open()
  pixels = picture.pull_straight(tab)
  point(tab, pixels[kinks(tab)[1]])
  tab.pointer_down()
  point(tab, pixels[12])
  wait(2s)

  // The last coil is taken in steps that are shorter than a piece.
  var tip = pixels[12]
  while kinks(tab)[0] > pieces {
    tip += (pixels[0] - pixels[12]) / 20.0
    point(tab, tip)
    wait(100ms)
  }

  tab.pointer_up()
  wait(2s)
  tab
}

// Here a click is followed by a frame that takes no time, so call.tests has the steady frames.
test "chasing off the last of the gold is ticked" {
  set_time_limit(180s)
  (pieces, coils) = each((3, "0.3"), (1, "0.1"))
  tab = open_with_a_sliver(pieces)
  expect strip(tab) == ["1 kink", "{coils} coils reversed"] and ticked(tab).size == 1
  tab.click("Chase a kink")
  wait(300ms)
  expect strip(tab) == ["No kinks"] and advice(tab) == "Now let it hang."
  expect ticked(tab) == ["Pull it until it kinks", "Chase the kinks off the end"]
}

test "the last of the gold isn't ticked as chased if it springs back by itself" {
  set_time_limit(120s)
  tab = open_with_a_sliver(3)
  tab.click("Ends together")
  wait(2s)
  expect strip(tab) == ["No kinks"] and ticked(tab) == ["Pull it until it kinks"]
}

test "the timer counts the call, and a new cord keeps it and the notepad" {
  set_time_limit(90s)
  tab = open()
  tab.click("Pull straight")
  wait(3700ms)
  tab.click("Chase a kink")
  wait(300ms)
  tab.click("New cord")
  wait(1s)
  expect tab.texts(role(:timer)) == ["On hold 0:05"]
  expect ticked(tab) == ["Pull it until it kinks"] and tab.is_visible("No kinks")
}
