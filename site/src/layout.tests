// What's in sight and uncovered, in windows of each size. test/large_text.mjs tries larger text.
import test_tabs { BoundingBox, BrowserTab, becomes_true, css, role, wait }

import ./camera { Camera }
import ./geometry { Spot, spot }
import ./picture { canvas, is_cream, stage_of }
import ./puzzle { Puzzle }
import ./visit { click_times, is_heard, open, shares, strip, tenths, timer, total }

with test_tabs

fn is_inside(inner: BoundingBox, outer: BoundingBox) -> Bool {
  outer.x <= inner.x
    and outer.y <= inner.y
    and inner.x + inner.width <= outer.x + outer.width
    and inner.y + inner.height <= outer.y + outer.height
}

fn expect_page_to_fit(tab: BrowserTab, width: Int, height: Int) {
  tab.resize(width, height)

  // The bubble follows the stage at the next frame.
  wait(100ms)
  window = BoundingBox { x: 0.0, y: 0.0, width: F64(width), height: F64(height) }
  others = tab.bounding_boxes(css(".masthead, .stage, .advice, .brief, .to-puzzles, aside"))
  icons = tab.bounding_boxes(css(".controls button svg"))
  buttons = tab.bounding_boxes(css(".controls button"))
  expect buttons.size == 7
  for i, button in buttons {
    expect is_inside(button, window)
    expect not others.any(other => other.overlaps(button))
    expect not buttons[..i].any(other => other.overlaps(button))
    expect button.width >= 44.0 and button.height >= 44.0
    expect is_inside(icons[i], BoundingBox {
      ..button,
      x: button.x + 4.0,
      width: button.width - 8.0,
    })
  }

  expect not tab.overflows_horizontally(css("html, .controls, .controls button, .ledger"))
  expect_turns_in_sight(tab, window)
  expect_puzzles_in_sight(tab, window)
}

// That's the Puzzles button, and in a puzzle its name, goal, twirls left, buttons and result.
fn expect_puzzles_in_sight(tab: BrowserTab, window: BoundingBox) {
  expect tab.is_visible(role(:button, "Puzzles"))
  parts = css(".to-puzzles, .brief h2, .brief p, .brief button, .result p, .result button")
  others = tab.bounding_boxes(css(".masthead > *, .summary, .advice, .timer, .bubble, aside"))
  boxes = tab.bounding_boxes(parts)
  for i, box in boxes {
    expect is_inside(box, window) and not (others + boxes[..i]).any(other => other.overlaps(box))
  }

  expect not tab.overflows_horizontally(parts)
  stage = tab.bounding_box(css(".stage"))
  if tab.is_visible(css(".result p")) { expect is_inside(tab.bounding_box(css(".result")), stage) }
}

// Each figure is the same wherever it's named, and one of those places is whole and uncovered.
fn expect_turns_in_sight(tab: BrowserTab, window: BoundingBox) {
  others = tab.bounding_boxes(css("button, aside footer, h1, .advice, .stage, .timer, .bubble"))
  figures = [total(tab)] + shares(tab)
  for i, name in ["Turns", "Twist", "Braids", "Reversed coils"] {
    places = css("dl > div, .ledger header", showing: name)
    expect tab.texts(places).all(text => text.ends_with(" {figures[i]}"))
    expect not tab.overflows_horizontally(places)
    expect tab.bounding_boxes(places)
      .any(box => is_inside(box, window) and not others.any(other => other.overlaps(box)))
  }
}

// Puzzle 3 has the longest name, and 4 the longest goal. Puzzle 7 ends with the receiver low down.
type Scene = call | puzzle(Int) | solved(Int)

fn open_each_scene(is_touch: Bool) -> BrowserTab {
  scene = each(Scene.call, :puzzle(3), :puzzle(4), :solved(1), :solved(7))
  address = match scene {
    :call => "/"
    :puzzle(number) | :solved(number) => "/?puzzle={number}"
  }

  tab = open(address, is_touch: is_touch)
  if scene != :call {
    expect tab.count(css(".brief h2, .brief p, .brief button")) == 7
  }

  if scene is :solved(number) {
    for keys in (if number == 1 { "c e" } else { "s e aaaaa s" }).words() {
      wait(2s)
      for key in keys.chars { tab.press("{key}") }
    }

    expect becomes_true(12s, () => tab.is_visible("Next puzzle"))
  }

  tab
}

test "every button and figure is in sight, whole and uncovered, on phones and tablets either way up" {
  set_time_limit(240s)
  tab = open_each_scene(each(false, true))
  for (short, long) in [
    (320, 480), (320, 568), (360, 640), (360, 740), (375, 667), (390, 844), (412, 915), (600, 800),
    (768, 1024), (834, 1194),
  ] {
    expect_page_to_fit(tab, short, long)
    expect_page_to_fit(tab, long, short)
  }
}

test "every button and figure is in sight, whole and uncovered, as a window is made wider" {
  set_time_limit(240s)
  tab = open_each_scene(false)
  for width in 320..=1400 by 20 { expect_page_to_fit(tab, width, 700) }

  // The layout changes, or once did, just past each of these.
  for width in [359, 400, 479, 820, 1150] {
    expect_page_to_fit(tab, width, 700)
    expect_page_to_fit(tab, width + 1, 700)
  }
}

// The tests above measure each button. This one also measures the padding below them.
test "the whole panel of buttons fits a phone" {
  tab = open()
  tab.resize(360, 740)
  expect not tab.overflows_horizontally(css("html"))
  controls = tab.bounding_box(css(".controls"))
  expect controls.y + controls.height <= 740.0
}

fn is_in_sight(tab: BrowserTab, text: Str, window: BoundingBox) -> Bool {
  tab.bounding_boxes(css("dt, dd, p", text: text)).any(box => is_inside(box, window))
}

test "on a phone, the turns are in sight with the buttons" {
  set_time_limit(120s)
  tab = open()
  (width, height) = each((320, 568), (568, 320), (390, 800), (740, 360))
  window = BoundingBox { x: 0.0, y: 0.0, width: F64(width), height: F64(height) }
  tab.resize(width, height)
  tab.click("Pull straight")
  wait(4s)
  expect tab.bounding_boxes(css(".controls button")).count(box => is_inside(box, window)) == 7
  for text in ["−6", "Twist", "0.0", "Braids", "Reversed coils", "−6.0"] {
    expect is_in_sight(tab, text, window)
  }
}

fn is_summary_true(tab: BrowserTab) -> Bool {
  summary = tab.texts(css(".summary dd"))
  turns = tenths(summary[0]) * if summary[0].has('.') { 1 } else { 10 }
  summary == [total(tab)] + shares(tab) and turns == summary[1..].sum(figure => tenths(figure))
}

test "the summary has the ledger's figures, and they add up, whatever the cord is doing" {
  set_time_limit(120s)
  tab = open()
  tab.resize(320, 568)
  always(
    () => is_summary_true(tab),
    () => {
      click_times(tab, "Twirl left", 6)
      for button in [
        "Pull straight", "Ends together", "Let it hang", "Chase a kink", "Pick it up",
      ] {
        tab.click(button)
        wait(1500ms)
        expect not tab.overflows_horizontally(css("html, .summary, .summary div"))
      }
    },
  )
}

// Starts puzzle 4 on each small phone.
fn start_on_a_small_phone() -> BrowserTab {
  tab = open("/?puzzle=4", is_touch: true)
  (width, height) = each((320, 568), (568, 320), (740, 360))
  tab.resize(width, height)
  wait(100ms)
  tab.tap("Start again")
  tab
}

fn has_cream_in_row(tab: BrowserTab, y: F64) -> Bool {
  middle = stage_of(tab).x / 2.0
  any x in -50..50 { is_cream(tab.color_at(canvas, middle + F64(x), y)) }
}

test "on a small phone, puzzle 4's lowest label is whole, and Undo can be tapped" {
  set_time_limit(180s)
  tab = start_on_a_small_phone()
  wait(3s)
  foot = stage_of(tab).y
  expect has_cream_in_row(tab, foot - 8.0)
  expect not has_cream_in_row(tab, foot - 1.0) and not has_cream_in_row(tab, foot - 2.0)
  tab.tap("Chase a kink")
  wait(10s)
  expect strip(tab)[0] == "4 kinks"
  tab.tap("Undo")
  wait(5s)
  expect strip(tab)[0] == "6 kinks"
}

fn distance(pixel: Spot, box: BoundingBox) -> F64 {
  (pixel.max(spot(box.x, box.y)).min(spot(box.x + box.width, box.y + box.height)) - pixel).length()
}

test "on a small phone, puzzle 4 opens with the timer and the bubble clear of the receiver" {
  set_time_limit(180s)
  tab = start_on_a_small_phone()
  stage = tab.bounding_box(canvas)
  var twin = Puzzle.round_them_up.cord()
  var camera = Camera(twin, stage_of(tab))
  for _ in 0..30 {
    wait(100ms)
    twin.run(24)
    camera.follow(twin, 0.1, false)
    [clock, bubble] = tab.bounding_boxes(css(".timer, .bubble")) else panic("both show")
    expect is_inside(clock, stage) and is_inside(bubble, stage) and not clock.overlaps(bubble)

    // The earpiece, the handle and the mouthpiece are each within 44 units of one of these.
    for share in [1.0, 0.0, -1.0] {
      middle = camera.to_stage(twin.receiver().mix(twin.earpiece(), share)) + spot(stage.x, stage.y)
      expect min(distance(middle, clock), distance(middle, bubble)) > 44.0 * camera.zoom
    }
  }

  expect timer(tab) == "On hold 0:03"
}

fn expect_bubble_to_fit(tab: BrowserTab) {
  for (width, height) in [(320, 568), (390, 844), (568, 320), (844, 390), (1280, 800)] {
    tab.resize(width, height)
    wait(200ms)
    bubble = tab.bounding_box(css(".bubble"))
    expect is_inside(bubble, tab.bounding_box(css(".stage")))
    expect not bubble.overlaps(tab.bounding_box(css(".timer")))
  }
}

type Pose = braided | pulled_high | hanging

test "the bubble is whole and clear of the timer, with words or without, in any pose and window" {
  set_time_limit(180s)
  tab = open()
  match each(Pose.braided, :pulled_high, :hanging) {
    :braided => click_times(tab, "Twirl right", 12)
    :pulled_high => {
      tab.click("Pull straight")
      for _ in 0..16 { tab.press("up") }
    }
    :hanging => tab.click("Let it hang")
  }

  expect becomes_true(12s, () => tab.texts(css(".bubble")) != ["…"])
  expect_bubble_to_fit(tab)
  expect is_heard(tab, "…")
  expect_bubble_to_fit(tab)
}

// The test above moves the cord first, and so doesn't see the pose that the page opens on.
test "the bubble doesn't cover the timer when the call opens on a narrow phone" {
  tab = open()
  tab.resize(320, 568)
  wait(300ms)
  expect not tab.bounding_box(css(".bubble")).overlaps(tab.bounding_box(css(".timer")))
}

test "a hint is whole, and covers none of the buttons that it may ask for" {
  set_time_limit(120s)
  tab = open("/?puzzle=5")
  for (width, height) in [(1280, 800), (320, 480), (480, 320), (844, 390)] {
    tab.resize(width, height)
    tab.click("Hint")
    wait(300ms)
    hint = tab.bounding_box(css(".hint"))
    expect is_inside(hint, BoundingBox { x: 0.0, y: 0.0, width: F64(width), height: F64(height) })
    expect not tab.bounding_boxes(css(".brief button, .controls button"))
      .any(box => box.overlaps(hint))
    tab.press("escape")
  }
}
