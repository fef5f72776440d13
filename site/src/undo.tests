// Undo on the page. solving.tests and glass.tests have it take back drags, and keys.tests a held c.
import test_tabs { BrowserTab, css, wait }

import ./camera { Camera }
import ./geometry { spot }
import ./picture { canvas, stage_of }
import ./puzzle { Puzzle }
import ./visit {
  choose, click_times, is_dragging, is_fixed_at, is_gold_only_at, kinks, open, shares, solved_in,
  strip, tenths, ticked, timer, total, undo,
}

with test_tabs

fn chase(tab: BrowserTab) {
  tab.click("Chase a kink")
  wait(10s)
}

// Opens the call, and pulls its cord straight.
fn open_kinked() -> BrowserTab {
  tab = open()
  tab.click("Pull straight")
  wait(5s)
  expect strip(tab) == ["2 kinks", "3 coils reversed"] and tab.is_disabled("Undo")
  tab
}

// Twist and Braids together, in tenths.
fn strain(tab: BrowserTab) -> Int { shares(tab)[..2].sum(figure => tenths(figure)) }

test "Undo takes back a chase, once, and the timer runs on" {
  set_time_limit(120s)
  tab = open("/?puzzle=1")
  expect tab.is_disabled("Undo")
  chase(tab)
  expect strip(tab) == ["No kinks"]
  always(() => is_fixed_at(tab, "−6"), () => undo(tab))
  expect strip(tab) == ["2 kinks", "3 coils reversed"] and is_gold_only_at(tab, 39, 41)
  expect strain(tab) == 0 and tab.is_disabled("Undo") and timer(tab) == "On hold 0:15"
}

test "the key u goes back one move only, and spends no twirl" {
  set_time_limit(120s)
  tab = open("/?puzzle=2")
  for _ in 0..2 { chase(tab) }
  expect strip(tab) == ["No kinks"]
  for _ in 0..2 {
    tab.press("u")
    wait(5s)
    expect strip(tab) == ["2 kinks", "3 coils reversed"] and is_gold_only_at(tab, 50, 52)
    expect strain(tab) == 20 and tab.is_visible("4 twirls left")
  }
}

test "Undo ends a chase that has stalled" {
  set_time_limit(120s)
  tab = open("/?puzzle=5")
  chase(tab)
  expect strip(tab) == ["1 kink", "6 coils reversed"]
  undo(tab)
  expect strip(tab) == ["1 kink", "12 coils reversed"] and strain(tab) == 0
  wait(10s)
  expect is_gold_only_at(tab, 1, 12)
}

test "in the call, Undo leaves the hand where it is, and the notepad's ticks" {
  set_time_limit(120s)
  tab = open_kinked()
  before = kinks(tab)
  chase(tab)
  both: List<Text> = ["Pull it until it kinks", "Chase the kinks off the end"]
  expect strip(tab) == ["No kinks"] and ticked(tab) == both
  tab.click("Ends together")
  wait(3s)
  undo(tab)
  expect kinks(tab) == before and strain(tab) == 0 and ticked(tab) == both

  // Only a receiver that's by the phone can be taken here.
  picture.point(tab, picture.receiver_pixel(tab))
  expect tab.is_visible(css("canvas.can-grab"))
}

test "each cord has its own Undo, and a fresh one has none" {
  set_time_limit(180s)
  tab = open_kinked()
  before = kinks(tab)
  chase(tab)
  choose(tab, 1)
  expect tab.is_disabled("Undo")
  chase(tab)
  expect tab.is_enabled("Undo")
  tab.click("Start again")
  expect tab.is_disabled("Undo")
  tab.click("Leave the puzzle")
  undo(tab)
  expect kinks(tab) == before and strip(tab) == ["2 kinks", "3 coils reversed"]
  chase(tab)
  tab.click("New cord")
  tab.press("u")
  expect tab.is_disabled("Undo") and strip(tab) == ["No kinks"] and is_fixed_at(tab, "0")
}

test "a puzzle's move can't be taken back in the call" {
  set_time_limit(120s)
  tab = open(each("/", "/?puzzle=1"))
  choose(tab, 1)
  chase(tab)
  tab.click("Leave the puzzle")
  tab.press("u")
  expect tab.is_disabled("Undo") and strip(tab) == ["No kinks"]
}

test "Undo neither takes out nor gives back the twirls that came after the move" {
  set_time_limit(120s)
  tab = open("/?puzzle=2")
  chase(tab)
  click_times(tab, "Twirl right", 3)
  wait(2s)
  always(() => is_fixed_at(tab, "−1") and tab.is_visible("1 twirl left"), () => undo(tab))
  expect strip(tab) == ["4 kinks", "5 coils reversed"] and strain(tab) == 90
}

test "an Undo that's too much for a held cord waits until it's let hang" {
  set_time_limit(180s)
  tab = open("/?puzzle=5")
  for key in ["c", "h"] { tab.press(key) }
  wait(20s)
  tab.press("h")
  wait(3s)
  result = solved_in(tab) else panic("it isn't solved")
  tab.press("u")
  expect tab.is_disabled("Undo") and is_fixed_at(tab, "0") and strip(tab) == ["No kinks"]
  tab.click("Let it hang")
  undo(tab)
  expect is_gold_only_at(tab, 1, 12) and strain(tab) == 0 and total(tab) == "−24.0"
  expect tab.is_visible("Free to spin") and solved_in(tab) == result
}

test "twist that Undo takes out of a hanging cord doesn't tick off dangling" {
  set_time_limit(120s)
  tab = open_kinked()
  chase(tab)
  tab.click("Let it hang")
  wait(300ms)
  undo(tab)
  expect strain(tab) == 0 and ticked(tab).size == 2
}

test "Undo doesn't take the receiver or the cord from the fingers that have them" {
  set_time_limit(120s)
  tab = open("/?puzzle=1", is_touch: true)
  var twin = Puzzle.hidden_braid.cord()
  twin.chase_a_kink()
  twin.run(2400)
  chase(tab)
  place = each(twin.receiver(), spot(5.0, 25.0))
  pixel = Camera(twin, stage_of(tab)).to_stage(place)
  tab.finger_down(canvas, pixel.x, pixel.y)
  tab.press("u")
  expect is_gold_only_at(tab, 39, 41) and is_dragging(tab)
}

test "How it works lists Undo's key" {
  tab = open()
  tab.click("How it works")
  expect tab.has_text(css("dialog"), "Undo the last kink move")
  expect tab.texts(css("dialog kbd")).has("U")
}
