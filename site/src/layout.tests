// The turns have to be in sight wherever the buttons are.
import test_tabs { BoundingBox, BrowserTab, css, wait }

import ./camera { Camera }
import ./geometry { Spot, spot }
import ./picture { canvas, is_cream, stage_of }
import ./puzzle { Puzzle }
import ./visit { click_times, is_inside, open, shares, strip, tenths, timer, total }

with test_tabs

fn is_in_sight(tab: BrowserTab, text: Str, window: BoundingBox) -> Bool {
  tab.bounding_boxes(css("dt, dd, p", text: text)).any(box => is_inside(box, window))
}

test "on a phone, the turns are in sight with the buttons" {
  set_time_limit(120s)
  tab = open()
  (width, height) = each((320, 568), (568, 320), (390, 800), (740, 360))
  window = BoundingBox { x: 0.0, y: 0.0, width: F64(width), height: F64(height) }
  tab.resize(width, height)
  tab.click("Pull straight")
  wait(4s)
  expect tab.bounding_boxes(css(".controls button")).count(box => is_inside(box, window)) == 7
  for text in ["−6", "Twist", "0.0", "Braids", "Reversed coils", "−6.0"] {
    expect is_in_sight(tab, text, window)
  }
}

fn is_summary_true(tab: BrowserTab) -> Bool {
  summary = tab.texts(css(".summary dd"))
  turns = tenths(summary[0]) * if summary[0].has('.') { 1 } else { 10 }
  summary == [total(tab)] + shares(tab) and turns == summary[1..].sum(figure => tenths(figure))
}

test "the summary has the ledger's figures, and they add up, whatever the cord is doing" {
  set_time_limit(120s)
  tab = open()
  tab.resize(320, 568)
  always(
    () => is_summary_true(tab),
    () => {
      click_times(tab, "Twirl left", 6)
      for button in [
        "Pull straight", "Ends together", "Let it hang", "Chase a kink", "Pick it up",
      ] {
        tab.click(button)
        wait(1500ms)
        expect not tab.overflows_horizontally(css("html, .summary, .summary div"))
      }
    },
  )
}

// Starts puzzle 4 on each small phone.
fn start_on_a_small_phone() -> BrowserTab {
  tab = open("/?puzzle=4", is_touch: true)
  (width, height) = each((320, 568), (568, 320), (740, 360))
  tab.resize(width, height)
  wait(100ms)
  tab.tap("Start again")
  tab
}

fn has_cream_in_row(tab: BrowserTab, y: F64) -> Bool {
  middle = stage_of(tab).x / 2.0
  any x in -50..50 { is_cream(tab.color_at(canvas, middle + F64(x), y)) }
}

test "on a small phone, puzzle 4's lowest label is whole, and Undo can be tapped" {
  set_time_limit(180s)
  tab = start_on_a_small_phone()
  wait(3s)
  foot = stage_of(tab).y
  expect has_cream_in_row(tab, foot - 8.0)
  expect not has_cream_in_row(tab, foot - 1.0) and not has_cream_in_row(tab, foot - 2.0)
  tab.tap("Chase a kink")
  wait(10s)
  expect strip(tab)[0] == "4 kinks"
  tab.tap("Undo")
  wait(5s)
  expect strip(tab)[0] == "6 kinks"
}

fn distance(pixel: Spot, box: BoundingBox) -> F64 {
  (pixel.max(spot(box.x, box.y)).min(spot(box.x + box.width, box.y + box.height)) - pixel).length()
}

test "on a small phone, puzzle 4 opens with the timer and the bubble clear of the receiver" {
  set_time_limit(180s)
  tab = start_on_a_small_phone()
  stage = tab.bounding_box(canvas)
  var twin = Puzzle.round_them_up.cord()
  var camera = Camera(twin, stage_of(tab))
  for _ in 0..30 {
    wait(100ms)
    twin.run(24)
    camera.follow(twin, 0.1, false)
    [clock, bubble] = tab.bounding_boxes(css(".timer, .bubble")) else panic("both show")
    expect is_inside(clock, stage) and is_inside(bubble, stage) and not clock.overlaps(bubble)

    // The earpiece, the handle and the mouthpiece are each within 44 units of one of these.
    for share in [1.0, 0.0, -1.0] {
      middle = camera.to_stage(twin.receiver().mix(twin.earpiece(), share)) + spot(stage.x, stage.y)
      expect min(distance(middle, clock), distance(middle, bubble)) > 44.0 * camera.zoom
    }
  }

  expect timer(tab) == "On hold 0:03"
}
