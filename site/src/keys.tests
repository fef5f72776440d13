// Keys that are held down until they repeat.
import test_tabs { css, wait }

import ./commands
import ./visit { hold, is_fixed_at, kinks, open, total }

with test_tabs

// What the page shows after each key is used in turn, on a cord with kinks. One that's held repeats
// three times. Otherwise it's pressed once, and again for each repeat if it goes by steps.
fn shown_after_each_key(is_held: Bool) -> List<(Text, List<Int>, Text?)> {
  tab = open()
  tab.click("Pull straight")
  wait(3s)
  shown = commands.all.map(command => {
    tab.key_down(command.keys)
    for _ in 0..3 {
      wait(100ms)
      if is_held {
        tab.key_repeat(command.keys)
      } else if command.id is :twirl_left | :twirl_right | :nudge(_, _) {
        tab.key_up(command.keys)
        tab.key_down(command.keys)
      }
    }

    tab.key_up(command.keys)
    wait(200ms)

    // The bubble's column follows the receiver.
    (tab.texts(css(".ledger"))[0], kinks(tab), tab.attribute(css(".column"), "style"))
  })

  tab.close()
  shown
}

test "a key that's held is one press, unless it twirls or carries the receiver by steps" {
  set_time_limit(180s)
  (held, pressed) = (shown_after_each_key(true), shown_after_each_key(false))
  for i in 0..commands.all.size { expect held[i] == pressed[i] }
}

test "d twirls again at each of three repeats" {
  tab = open()
  hold(tab, "d", 800ms)
  wait(1s)
  expect total(tab) == "−2"
}

test "an arrow key picks up a hanging receiver" {
  set_time_limit(120s)
  tab = open()
  tab.click("Let it hang")
  wait(15s)
  tab.press("right")
  wait(3s)
  expect is_fixed_at(tab, "0") and tab.is_visible("Let it hang")
}
