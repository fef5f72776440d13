// The keys, whether they're pressed or held down until they repeat.
import test_tabs { BrowserTab, css, wait }

import ./commands
import ./visit { is_fixed_at, is_gold_only_at, kinks, open, shares, strip, tenths, total, undo }

with test_tabs

test "the keys do what the buttons do" {
  set_time_limit(90s)
  tab = open()
  for key in ["d", "d", "a"] { tab.press(key) }
  tab.press("s")
  wait(4s)
  expect total(tab) == "−5" and shares(tab)[2] == "−5.0"
  tab.press("c")
  wait(3s)
  tab.press("e")
  wait(3s)
  expect tab.is_visible("No kinks") and tenths(shares(tab)[1]) < -20
  tab.press("h")
  expect tab.is_visible("Free to spin")
}

test "the arrow keys carry the receiver, as far as the cord reaches" {
  set_time_limit(90s)
  tab = open()
  for _ in 0..45 { tab.press("right") }
  wait(4s)
  expect tab.is_visible("2 kinks")
}

test "an arrow key picks up a hanging receiver" {
  set_time_limit(120s)
  tab = open()
  tab.click("Let it hang")
  wait(15s)
  tab.press("right")
  wait(3s)
  expect is_fixed_at(tab, "0") and tab.is_visible("Let it hang")
}

test "keys don't play with the cord from behind the help" {
  tab = open()
  tab.click("How it works")
  expect tab.has_text(css("dialog"), "Let it hang, or pick it up")
  tab.press("h")
  tab.click("Back to the call")
  expect tab.count(css("dialog")) == 0 and tab.is_visible("Fixed while held")
}

// What the page shows after each key is used in turn, on a cord with kinks. One that's held repeats
// three times. Otherwise it's pressed once, and again for each repeat if it goes by steps.
fn shown_after_each_key(is_held: Bool) -> List<(Text, List<Int>, Text?)> {
  tab = open()
  tab.click("Pull straight")
  wait(3s)
  shown = commands.all.map(command => {
    tab.key_down(command.keys)
    for _ in 0..3 {
      wait(100ms)
      if is_held {
        tab.key_repeat(command.keys)
      } else if command.id is :twirl_left | :twirl_right | :nudge(_, _) {
        tab.key_up(command.keys)
        tab.key_down(command.keys)
      }
    }

    tab.key_up(command.keys)
    wait(200ms)

    // The bubble's column follows the receiver.
    (tab.texts(css(".ledger"))[0], kinks(tab), tab.attribute(css(".column"), "style"))
  })

  tab.close()
  shown
}

test "a key that's held is one press, unless it twirls or carries the receiver by steps" {
  set_time_limit(180s)
  (held, pressed) = (shown_after_each_key(true), shown_after_each_key(false))
  for i in 0..commands.all.size { expect held[i] == pressed[i] }
}

// Holds a key down for this long. As on most keyboards, it starts to repeat after half a second.
fn hold(tab: BrowserTab, key: Str, time: Duration) {
  tab.key_down(key)
  wait(500ms)
  for _ in 5..time.ms() / 100 {
    tab.key_repeat(key)
    wait(100ms)
  }

  tab.key_up(key)
}

test "d twirls again at each of three repeats" {
  tab = open()
  hold(tab, "d", 800ms)
  wait(1s)
  expect total(tab) == "−2"
}

test "holding h down doesn't drop the receiver and snatch it back" {
  tab = open()
  tab.key_down("h")
  tab.key_repeat("h")
  tab.key_up("h")
  expect tab.is_visible("Free to spin")
}

test "Undo takes back the whole of a press of c that's held until it repeats" {
  set_time_limit(120s)
  tab = open("/?puzzle=1")
  hold(tab, "c", each(1s, 2500ms))
  undo(tab)
  expect strip(tab) == ["2 kinks", "3 coils reversed"] and is_gold_only_at(tab, 39, 41)
}

test "c chases only the first gold, however long it's held" {
  set_time_limit(120s)
  tab = open("/?puzzle=4")
  before = kinks(tab)
  hold(tab, "c", 5s)
  expect strip(tab) == ["4 kinks", "4 coils reversed"] and kinks(tab) == before[2..]
  undo(tab)
  expect kinks(tab) == before
}

test "two presses of c are two moves" {
  set_time_limit(120s)
  tab = open("/?puzzle=4")
  before = kinks(tab)
  for _ in 0..2 { hold(tab, "c", 3s) }
  expect kinks(tab) == before[4..]
  undo(tab)
  expect kinks(tab) == before[2..]
}
