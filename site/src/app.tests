import test_tabs { BoundingBox, BrowserTab, becomes_true, css, role, wait }

import ./visit { click_times, is_inside, open, shares, strip, tenths, total }

with test_tabs

test "the page opens on a braid of six turns to the left" {
  tab = open()
  expect total(tab) == "−6" and tab.is_visible("Fixed while held")
  [twist, braids, reversed] = shares(tab).map(tenths) else panic("there are three figures")
  expect twist + braids == -60 and braids < -30 and reversed == 0
  expect tab.is_visible("No kinks") and tab.is_disabled("Chase a kink")
}

test "each twirl puts in one turn, until the cord will take no more" {
  set_time_limit(90s)
  tab = open()
  tab.click("New cord")
  expect total(tab) == "0" and shares(tab) == ["0.0", "0.0", "0.0"]
  click_times(tab, "Twirl right", 3)
  tab.click("Twirl left")
  expect tab.is_visible("Twirling")
  wait(2s)
  expect total(tab) == "+2"
  click_times(tab, "Twirl right", 10)
  expect tab.is_disabled("Twirl right") and tab.is_enabled("Twirl left")
}

test "pulling straight turns the braid into reversed coils, and the total never moves" {
  tab = open()
  always(
    () => total(tab) == "−6",
    () => {
      tab.click("Pull straight")
      wait(4s)
      expect shares(tab) == ["0.0", "0.0", "−6.0"] and tab.is_visible("2 kinks")
      tab.click("Ends together")
      wait(1s)
      tab.click("Chase a kink")
      wait(3s)
    },
  )

  expect shares(tab)[2] == "0.0" and tab.is_visible("No kinks")
}

test "the strip rings both ends of the three reversed coils, and their bar is a quarter long" {
  tab = open()
  tab.click("Pull straight")
  wait(4s)
  expect strip(tab) == ["2 kinks", "3 coils reversed"]
  (from, to) = (tab.attribute(css("line.left"), "x1"), tab.attribute(css("line.left"), "x2"))
  expect (to?.to_int() else 0) - (from?.to_int() else 0) == 36
  expect tab.attribute(css(".strip circle:first-of-type"), "cx") == from
  expect tab.attribute(css(".strip circle:last-of-type"), "cx") == to
  (track, bar) = (tab.bounding_box(css(".reversed .bar")), tab.bounding_box(css(".reversed span")))
  expect (bar.width - track.width / 4.0).abs() < 1.0 and (bar.x - track.x - bar.width).abs() < 1.0
}

test "a hanging receiver can't be twirled, spins the turns away, and is picked up at none" {
  set_time_limit(90s)
  tab = open()
  tab.click("Let it hang")
  expect tab.is_visible("Free to spin")
  expect tab.is_disabled("Twirl left") and tab.is_disabled("Twirl right")
  wait(10s)
  tab.click("Pick it up")
  wait(2s)
  expect total(tab) == "0" and tab.is_visible("Let it hang")
}

test "the page fits a phone" {
  tab = open()
  tab.resize(360, 740)
  expect not tab.overflows_horizontally(css("html"))
  controls = tab.bounding_box(css(".controls"))
  expect controls.y + controls.height <= 740.0
}

fn expect_page_to_fit(tab: BrowserTab, width: Int, height: Int) {
  tab.resize(width, height)

  // The bubble follows the stage at the next frame.
  wait(100ms)
  window = BoundingBox { x: 0.0, y: 0.0, width: F64(width), height: F64(height) }
  others = tab.bounding_boxes(css(".masthead, .stage, .advice, .brief, .to-puzzles, aside"))
  icons = tab.bounding_boxes(css(".controls button svg"))
  buttons = tab.bounding_boxes(css(".controls button"))
  expect buttons.size == 7
  for i, button in buttons {
    expect is_inside(button, window)
    expect not others.any(other => other.overlaps(button))
    expect not buttons[..i].any(other => other.overlaps(button))
    expect button.width >= 44.0 and button.height >= 44.0
    expect is_inside(icons[i], BoundingBox {
      ..button,
      x: button.x + 4.0,
      width: button.width - 8.0,
    })
  }

  expect not tab.overflows_horizontally(css("html, .controls, .controls button, .ledger"))
  expect_turns_in_sight(tab, window)
  expect_puzzles_in_sight(tab, window)
}

// That's the Puzzles button, and in a puzzle its name, goal, twirls left, buttons and result.
fn expect_puzzles_in_sight(tab: BrowserTab, window: BoundingBox) {
  expect tab.is_visible(role(:button, "Puzzles"))
  parts = css(".to-puzzles, .brief h2, .brief p, .brief button, .result p, .result button")
  others = tab.bounding_boxes(css(".masthead > *, .summary, .advice, .timer, .bubble, aside"))
  boxes = tab.bounding_boxes(parts)
  for i, box in boxes {
    expect is_inside(box, window) and not (others + boxes[..i]).any(other => other.overlaps(box))
  }

  expect not tab.overflows_horizontally(parts)
  stage = tab.bounding_box(css(".stage"))
  if tab.is_visible(css(".result p")) { expect is_inside(tab.bounding_box(css(".result")), stage) }
}

// Each figure is the same wherever it's named, and one of those places is whole and uncovered.
fn expect_turns_in_sight(tab: BrowserTab, window: BoundingBox) {
  others = tab.bounding_boxes(css("button, aside footer, h1, .advice, .stage, .timer, .bubble"))
  figures = [total(tab)] + shares(tab)
  for i, name in ["Turns", "Twist", "Braids", "Reversed coils"] {
    places = css("dl > div, .ledger header", showing: name)
    expect tab.texts(places).all(text => text.ends_with(" {figures[i]}"))
    expect not tab.overflows_horizontally(places)
    expect tab.bounding_boxes(places)
      .any(box => is_inside(box, window) and not others.any(other => other.overlaps(box)))
  }
}

// Puzzle 3 has the longest name, and 4 the longest goal. Puzzle 7 ends with the receiver low down.
type Scene = call | puzzle(Int) | solved(Int)

fn open_each_scene(is_touch: Bool) -> BrowserTab {
  scene = each(Scene.call, :puzzle(3), :puzzle(4), :solved(1), :solved(7))
  address = match scene {
    :call => "/"
    :puzzle(number) | :solved(number) => "/?puzzle={number}"
  }

  tab = open(address, is_touch: is_touch)
  if scene != :call {
    expect tab.count(css(".brief h2, .brief p, .brief button")) == 7
  }

  if scene is :solved(number) {
    for keys in (if number == 1 { "c e" } else { "s e aaaaa s" }).words() {
      wait(2s)
      for key in keys.chars { tab.press("{key}") }
    }

    expect becomes_true(12s, () => tab.is_visible("Next puzzle"))
  }

  tab
}

test "every button and figure is in sight, whole and uncovered, on phones and tablets either way up" {
  set_time_limit(240s)
  tab = open_each_scene(each(false, true))
  for (short, long) in [
    (320, 480), (320, 568), (360, 640), (360, 740), (375, 667), (390, 844), (412, 915), (600, 800),
    (768, 1024), (834, 1194),
  ] {
    expect_page_to_fit(tab, short, long)
    expect_page_to_fit(tab, long, short)
  }
}

test "every button and figure is in sight, whole and uncovered, as a window is made wider" {
  set_time_limit(240s)
  tab = open_each_scene(false)
  for width in 320..=1400 by 20 { expect_page_to_fit(tab, width, 700) }

  // The layout changes, or once did, just past each of these.
  for width in [359, 400, 479, 820, 1150] {
    expect_page_to_fit(tab, width, 700)
    expect_page_to_fit(tab, width + 1, 700)
  }
}

test "the keys do what the buttons do" {
  set_time_limit(90s)
  tab = open()
  for key in ["d", "d", "a"] { tab.press(key) }
  tab.press("s")
  wait(4s)
  expect total(tab) == "−5" and shares(tab)[2] == "−5.0"
  tab.press("c")
  wait(3s)
  tab.press("e")
  wait(3s)
  expect tab.is_visible("No kinks") and tenths(shares(tab)[1]) < -20
  tab.press("h")
  expect tab.is_visible("Free to spin")
}

test "the arrow keys carry the receiver, as far as the cord reaches" {
  set_time_limit(90s)
  tab = open()
  for _ in 0..45 { tab.press("right") }
  wait(4s)
  expect tab.is_visible("2 kinks")
}

test "keys don't play with the cord from behind the help" {
  tab = open()
  tab.click("How it works")
  expect tab.has_text(css("dialog"), "Let it hang, or pick it up")
  tab.press("h")
  tab.click("Back to the call")
  expect tab.count(css("dialog")) == 0 and tab.is_visible("Fixed while held")
}

test "pressing things at random breaks nothing" {
  set_time_limit(120s)
  open().run_random_steps(30)
}

test "holding the key down doesn't drop the receiver and snatch it back" {
  tab = open()
  tab.key_down("h")
  tab.key_repeat("h")
  tab.key_up("h")
  expect tab.is_visible("Free to spin")
}
