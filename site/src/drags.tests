// Which buttons and keys end a drag.
import test_tabs { BrowserTab, css, wait }

import ./cord { together }
import ./fixtures { second }
import ./geometry { spot }
import ./picture { pixels_of, point, receiver_pixel, stage_of }
import ./puzzle { Puzzle }
import ./visit { is_dragging, is_fixed_at, kinks, open, strip }

with test_tabs

fn open_dragging_the_receiver() -> BrowserTab {
  tab = open()
  point(tab, receiver_pixel(tab))
  tab.pointer_down()
  expect is_dragging(tab)
  tab
}

test "New cord ends a drag of the receiver" {
  set_time_limit(120s)
  tab = open_dragging_the_receiver()
  tab.press_in("New cord", "enter")
  expect not is_dragging(tab)
  point(tab, spot(stage_of(tab).x - 1.0, 400.0))
  wait(5s)
  expect is_fixed_at(tab, "0") and strip(tab) == ["No kinks"]
  tab.pointer_up()
}

test "the key s ends a drag of the receiver, and pulls the cord straight" {
  set_time_limit(120s)
  tab = open_dragging_the_receiver()
  tab.press("s")
  expect not is_dragging(tab)
  wait(5s)
  expect is_fixed_at(tab, "−6") and strip(tab) == ["2 kinks", "3 coils reversed"]
}

test "the key c ends a drag of a kink, and chases only the first gold" {
  set_time_limit(120s)
  tab = open("/?puzzle=6")
  var twin = Puzzle.gold_tips.cord()
  twin.run(3 * second)
  wait(3s)
  pixels = pixels_of(tab, twin)
  point(tab, pixels[kinks(tab)[2]])
  tab.pointer_down()
  expect is_dragging(tab)
  tab.press("c")
  expect not is_dragging(tab)
  point(tab, pixels[900])
  wait(8s)
  expect strip(tab) == ["2 kinks", "5 coils reversed"] and kinks(tab) == [12 * 55, 12 * 60]
}

test "the key c ends a drag of the cord, even when there's no kink to chase" {
  set_time_limit(120s)
  tab = open()
  point(tab, pixels_of(tab, picture.twin(together))[24])
  tab.pointer_down()
  expect is_dragging(tab) and tab.is_disabled("Chase a kink")
  tab.press("c")
  expect not is_dragging(tab)
}
