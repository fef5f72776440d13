// Which buttons and keys end a drag.
import test_tabs { BrowserTab, css, wait }

import ./camera { Camera }
import ./cord { at_ease, together }
import ./fixtures { second }
import ./geometry { spot }
import ./picture { canvas, pixels_of, point, receiver_pixel, stage_of }
import ./puzzle { Puzzle }
import ./visit { is_dragging, is_fixed_at, kinks, open, strip }

with test_tabs

fn open_dragging_the_receiver() -> BrowserTab {
  tab = open()
  point(tab, receiver_pixel(tab))
  tab.pointer_down()
  expect is_dragging(tab)
  tab
}

test "New cord ends a drag of the receiver" {
  set_time_limit(120s)
  tab = open_dragging_the_receiver()
  tab.press_in("New cord", "enter")
  expect not is_dragging(tab)
  point(tab, spot(stage_of(tab).x - 1.0, 400.0))
  wait(5s)
  expect is_fixed_at(tab, "0") and strip(tab) == ["No kinks"]
  tab.pointer_up()
}

test "the key s ends a drag of the receiver, and pulls the cord straight" {
  set_time_limit(120s)
  tab = open_dragging_the_receiver()
  tab.press("s")
  expect not is_dragging(tab)
  wait(5s)
  expect is_fixed_at(tab, "−6") and strip(tab) == ["2 kinks", "3 coils reversed"]
}

test "the key c ends a drag of a kink, and chases only the first gold" {
  set_time_limit(120s)
  tab = open("/?puzzle=6")
  var twin = Puzzle.gold_tips.cord()
  twin.run(3 * second)
  wait(3s)
  pixels = pixels_of(tab, twin)
  point(tab, pixels[kinks(tab)[2]])
  tab.pointer_down()
  expect is_dragging(tab)
  tab.press("c")
  expect not is_dragging(tab)
  point(tab, pixels[900])
  wait(8s)
  expect strip(tab) == ["2 kinks", "5 coils reversed"] and kinks(tab) == [12 * 55, 12 * 60]
}

test "the key c ends a drag of the cord, even when there's no kink to chase" {
  set_time_limit(120s)
  tab = open()
  point(tab, pixels_of(tab, picture.twin(together))[24])
  tab.pointer_down()
  expect is_dragging(tab) and tab.is_disabled("Chase a kink")
  tab.press("c")
  expect not is_dragging(tab)
}

test "a receiver that's dropped during a drag isn't picked up again by that drag" {
  tab = open()
  start = receiver_pixel(tab)
  point(tab, start)
  tab.pointer_down()
  tab.press_in("Let it hang", "enter")
  point(tab, start + spot(50.0, 0.0))
  wait(500ms)
  tab.pointer_up()
  expect tab.is_visible("Free to spin")
}

type Swap = start | restart | leave

// This uses the keys, so that the pointer can stay down.
fn swap(tab: BrowserTab, how: Swap) {
  match how {
    :start => {
      tab.press_in("Puzzles", "enter")
      tab.press_in(css("li button", showing: "The office phone"), "enter")
    }
    :restart => tab.press_in("Start again", "enter")
    :leave => tab.press_in("Leave the puzzle", "enter")
  }
}

test "starting, restarting or leaving ends a drag, and forgets part of a scroll" {
  set_time_limit(180s)
  (how, turns) = each((Swap.start, "−4"), (Swap.restart, "0"), (Swap.leave, "−6"))
  tab = open(if how == :start { "/" } else { "/?puzzle=7" })
  if how == :start { tab.click("New cord") }
  wait(3s)
  tab.scroll_by(canvas, 0.0, 60.0)
  twin = picture.twin(at_ease)
  camera = Camera(twin, stage_of(tab))
  point(tab, camera.to_stage(each(twin.receiver(), twin.rod.path.place(9).xy())))
  tab.pointer_down()
  expect is_dragging(tab)

  swap(tab, how)
  expect not is_dragging(tab)
  point(tab, spot(900.0, 600.0))
  wait(1s)
  tab.pointer_up()
  tab.scroll_by(canvas, 0.0, 60.0)
  wait(1s)
  expect is_fixed_at(tab, turns) and tab.is_visible("No kinks") == (how != :start)
}

test "a kink that was held when a puzzle started isn't still held when the call comes back" {
  set_time_limit(120s)
  tab = open()
  pixels = picture.pull_straight(tab)
  kink = kinks(tab)[0]
  point(tab, pixels[kink])
  tab.pointer_down()
  point(tab, pixels[0])
  wait(100ms)
  left_at = kinks(tab)[0]
  swap(tab, :start)
  tab.pointer_up()
  tab.click("Leave the puzzle")
  wait(2s)
  expect left_at < kink and kinks(tab)[0] == left_at
}
