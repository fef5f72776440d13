// No claim can stop a new function from putting back the opening cord, or a saved one. So these
// tests give a held cord turns that no such cord has, and watch them through every kind of event.
import test_tabs { BrowserTab, becomes_true, css, wait }

import ./commands
import ./geometry { spot }
import ./picture { canvas, point, receiver_pixel }
import ./visit { click_times, is_dragging, is_fixed_at, kinks, open, total }

with test_tabs

fn put_in_two_turns(tab: BrowserTab, button: Str) {
  tab.click("New cord")
  click_times(tab, button, 2)
  wait(2s)
}

test "reading the help leaves the turns as they were" {
  set_time_limit(90s)
  tab = open()
  put_in_two_turns(tab, "Twirl right")
  tab.click("How it works")
  tab.click("Back to the call")
  expect is_fixed_at(tab, "+2")
}

// The turns are to the left, so that a pull leaves kinks to play with.
fn expect_turns_to_stay(tab: BrowserTab, steps: fn()) {
  put_in_two_turns(tab, "Twirl left")
  always(
    () => is_fixed_at(tab, "−2"),
    () => {
      steps()
      wait(1s)
    },
  )
}

fn pull_until_kinked(tab: BrowserTab) {
  tab.click("Pull straight")
  expect becomes_true(4s, () => tab.is_visible("2 kinks"))
}

test "no other button changes the turns, and nor does any way of closing the help" {
  set_time_limit(120s)
  tab = open()
  expect_turns_to_stay(tab, () => {
    turners = ["Twirl left", "Twirl right", "Let it hang", "New cord"]
    for button in tab.texts(css("button")).filter(label => not turners.has(label)) {
      pull_until_kinked(tab)
      tab.click(button)
      wait(300ms)
      tab.press("escape")
    }

    tab.click("How it works")
    for i in 0..tab.count(css("dialog button")) {
      tab.click(tab.texts(css("dialog button"))[i])
      tab.click("How it works")
    }

    // This is a click on the backdrop.
    tab.finger_down(css("dialog"), -50.0, 50.0)
    tab.finger_up()
    expect tab.count(css("dialog")) == 0
  })
}

test "no other key changes the turns, whether it's pressed or held down" {
  set_time_limit(120s)
  tab = open()
  expect_turns_to_stay(tab, () => {
    pull_until_kinked(tab)
    var keys: List<Text> = ["escape", "shift", "backspace", "home", "enter", "space", "tab"]
    for command in commands.all { keys.push(command.keys) }
    for key in "abcdefghijklmnopqrstuvwxyz0123456789".chars { keys.push("{key}") }
    for key in keys.filter(key => key is not ("a" | "d" | "h")) {
      tab.key_down(key)
      tab.key_repeat(key)
      tab.key_up(key)
    }
  })
}

test "nothing that a mouse does changes the turns, short of a notch of the wheel" {
  set_time_limit(120s)
  tab = open()
  expect_turns_to_stay(tab, () => {
    for part in [".masthead", "canvas", ".advice", ".ledger", ".notepad", ".gestures"] {
      tab.hover(css(part))
      tab.click(css(part))
      tab.double_click(css(part))
      tab.right_click(css(part))
      tab.scroll_by(css(part), 0.0, 40.0)
      tab.scroll_by(css(part), 120.0, -40.0)
    }

    // These are the bare wall, the cord, a kink and the receiver.
    pixels = picture.pull_straight(tab)
    for pixel in [
      spot(60.0, 600.0),
      pixels[100],
      pixels[kinks(tab)[0]],
      pixels[960] + spot(30.0, 10.0),
    ] {
      point(tab, pixel)
      tab.pointer_down()
      point(tab, pixel - spot(30.0, 10.0))
      wait(300ms)
      expect is_dragging(tab) == (pixel.y != 600.0)
      tab.pointer_up()
    }
  })
}

test "no touch changes the turns, whether it's lifted or interrupted" {
  set_time_limit(120s)
  tab = open(is_touch: true)
  tab.resize(390, 800)
  expect_turns_to_stay(tab, () => {
    tab.click("Ends together")
    wait(2s)
    for pixel in [spot(20.0, 400.0), receiver_pixel(tab)] {
      tab.finger_down(canvas, pixel.x, pixel.y)
      tab.finger_up()
      tab.finger_down(canvas, pixel.x, pixel.y)
      tab.finger_move(canvas, pixel.x + 40.0, pixel.y)
      tab.cancel_touch()
    }

    for part in [".masthead", ".summary", ".advice", ".ledger", ".notepad"] { tab.tap(css(part)) }
  })
}

test "no change to the window changes the turns" {
  set_time_limit(120s)
  tab = open()
  expect_turns_to_stay(tab, () => {
    for (width, height) in [
      (1279, 800), (1000, 700), (390, 800), (320, 568), (568, 320), (1400, 900),
    ] {
      tab.resize(width, height, pixel_ratio: if width < 400 { 3.0 } else { 1.0 })
      wait(200ms)
    }

    tab.hide()
    wait(1s)
    tab.show()
  })
}

test "a twirl adds just its own turn, and a receiver that's dropped and caught keeps them all" {
  set_time_limit(120s)
  tab = open()
  put_in_two_turns(tab, "Twirl right")
  for (key, turns) in [("d", "+3"), ("a", "+2")] {
    tab.press(key)
    wait(1s)
    expect is_fixed_at(tab, turns)
  }

  tab.click("Let it hang")
  expect total(tab) == "+2.0"
  tab.click("Pick it up")
  tab.press("h")
  expect total(tab) == "+2.0"
  tab.press("h")
  wait(1s)
  expect is_fixed_at(tab, "+2")
}

test "in a puzzle, no hint, list or saved time changes the turns, or gives twirls back" {
  set_time_limit(180s)
  tab = open("/?puzzle=7")
  click_times(tab, "Twirl left", 2)
  wait(2s)
  always(
    () => is_fixed_at(tab, "−2") and tab.is_visible("3 twirls left"),
    () => {
      turners = ["Twirl left", "Twirl right", "Let it hang", "Start again", "Leave the puzzle"]
      for button in tab.texts(css("button")).filter(label => not turners.has(label)) {
        pull_until_kinked(tab)
        tab.click(button)
        wait(300ms)
        tab.press("escape")
      }

      tab.click("Puzzles")
      tab.store_file("times/7-9", `{"puzzle":"twins","seconds":9}`.bytes)
      expect becomes_true(1s, () => tab.is_visible("Best 0:09"))
      tab.click("Close")
      tab.press("h")
      tab.resize(320, 568)
      wait(1s)
    },
  )
}
