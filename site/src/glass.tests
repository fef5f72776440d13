// Dragging the rings in the magnifying glass.
import test_tabs { BrowserTab, css, wait }

import ./camera { Camera }
import ./cord { Cord, together }
import ./finger
import ./geometry { Spot, spot }
import ./paint/marks
import ./picture { canvas, is_ringed, point, stage_of }
import ./visit { is_dragging, is_fixed_at, kinks, open, shares, strip, ticked }

with test_tabs

// A cord like the page's, which has been pulled straight with this many turns to the left.
fn kinked_twin(tab: BrowserTab, turns: Int) -> Cord {
  var settled = picture.pulled_twin(tab)
  picture.twirl_left(edit settled, turns)
  picture.touch_kink(edit settled, 0)
  picture.settle_with_kink_at(edit settled, kinks(tab)[0])
  settled
}

// Where things are on the stage.
data Sights { glass: Spot, rings: List<Spot>, phone: Spot, receiver: Spot }

fn sights_of(tab: BrowserTab, settled: Cord) -> Sights {
  camera = Camera(settled, stage_of(tab))
  glass = marks.glass_for(settled, camera) else panic("the view is far back")
  rings = kinks(tab).map(kink => glass.camera.to_stage(finger.place_of(settled.rod.path, kink)))
  expect rings.all(ring => is_ringed(tab, ring, radius: 5.0 + 15.0 * glass.camera.zoom))
  Sights {
    glass: glass.center,
    rings,
    phone: camera.to_stage(spot(0.0, -140.0)),
    receiver: camera.to_stage(settled.receiver()),
  }
}

test "either ring in the glass holds its kink still, and then drags it off at the phone" {
  set_time_limit(120s)
  tab = open()
  tab.click("New cord")
  always(
    () => is_fixed_at(tab, "0"),
    () => {
      tab.click("Pull straight")
      wait(4s)
      (before, sights) = (kinks(tab), sights_of(tab, kinked_twin(tab, 0)))
      point(tab, sights.rings[each(0, 1)])
      expect tab.is_visible(css("canvas.can-grab"))
      tab.pointer_down()
      wait(2s)
      expect kinks(tab) == before
      point(tab, sights.phone)
      wait(4s)
      tab.pointer_up()
    },
  )

  expect tab.is_visible("No kinks") and shares(tab) == ["0.0", "0.0", "0.0"]
  expect ticked(tab).has("Chase the kinks off the end")
}

// The bubble's corner, which is just above the earpiece.
fn earpiece_pixel(tab: BrowserTab) -> Spot {
  column = tab.bounding_box(css(".column.leftward"))
  spot(column.x + column.width, column.height)
}

fn touch_and_drag(tab: BrowserTab, from: Spot, to: Spot, time: Duration) {
  tab.finger_down(canvas, from.x, from.y)
  tab.finger_move(canvas, to.x, to.y)
  wait(time)
  tab.finger_up()
}

test "a finger drags a ring in the glass halfway, and then off at the receiver, which stays put" {
  set_time_limit(120s)
  tab = open(is_touch: true)
  tab.resize(390, 800)
  wait(100ms)
  always(
    () => is_fixed_at(tab, "−6"),
    () => {
      tab.click("Pull straight")
      wait(4s)
      (before, sights) = (kinks(tab), sights_of(tab, kinked_twin(tab, 6)))
      touch_and_drag(tab, sights.rings[1], sights.rings[1].mix(sights.receiver, 0.5), 3s)
      expect kinks(tab)[0] > before[0] + 100 and kinks(tab)[1] > before[1] + 100
      expect strip(tab) == ["2 kinks", "3 coils reversed"]
      expect shares(tab)[2] == "−6.0"

      earpiece = earpiece_pixel(tab)
      touch_and_drag(tab, sights_of(tab, kinked_twin(tab, 6)).rings[1], sights.receiver, 4s)

      // The receiver tilts a little as the twist comes back.
      expect (earpiece_pixel(tab) - earpiece).length() < 3.0
    },
  )

  expect tab.is_visible("No kinks") and shares(tab)[0] == "−6.0"
}

test "the empty part of the glass takes nothing" {
  set_time_limit(90s)
  tab = open()
  tab.click("Pull straight")
  wait(4s)
  (before, sights) = (kinks(tab), sights_of(tab, kinked_twin(tab, 6)))
  point(tab, sights.glass + spot(-35.0, 65.0))
  expect not tab.is_visible(css("canvas.can-grab"))
  tab.pointer_down()
  point(tab, sights.phone)
  wait(2s)
  expect kinks(tab) == before and not is_dragging(tab)
}

fn are_near(kinks: [Int], wanted: [Int], beads: Int) -> Bool {
  kinks.size == wanted.size and every i, kink in kinks { (kink - wanted[i]).abs() <= beads }
}

test "every ring that's painted can be grabbed, and its kink goes as far as the pointer does" {
  set_time_limit(240s)
  tab = open()
  (width, height, is_hanging) =
    each((1280, 800, false), (1280, 800, true), (320, 568, false), (568, 320, true))
  tab.resize(width, height)
  wait(100ms)
  tab.click("Pull straight")
  wait(4s)
  var settled = kinked_twin(tab, 6)
  if is_hanging {
    tab.click("Let it hang")
    wait(10s)
    settled.let_hang()
    settled.run(2400)
  }

  // The coils open out at a pair of kinks, and close up behind it. That shifts the beads by some 35
  // units, which is more beads on a hanging cord than on a straight one.
  leeway = if is_hanging { 36 } else { 20 }
  (start, pixels) = (kinks(tab), picture.pixels_of(tab, settled))
  for i, ring in start.map(kink => pixels[kink]) + sights_of(tab, settled).rings {
    point(tab, ring)
    expect tab.is_visible(css("canvas.can-grab"))
    tab.pointer_down()
    for beads in [120, -120, 0] {
      point(tab, ring + pixels[start[i % 2] + beads] - pixels[start[i % 2]])
      wait(700ms)
      expect are_near(kinks(tab), start.map(kink => kink + beads), leeway)
    }

    tab.pointer_up()
  }
}

test "Undo ends a drag in the glass, and takes it back" {
  set_time_limit(120s)
  tab = open()
  tab.click("Pull straight")
  wait(4s)
  (start, sights) = (kinks(tab), sights_of(tab, kinked_twin(tab, 6)))
  point(tab, sights.rings[0])
  tab.pointer_down()
  wait(1s)
  expect tab.is_disabled("Undo")
  point(tab, sights.rings[0] - spot(100.0, 0.0))
  wait(1s)
  expect kinks(tab)[0] < start[0] - 50
  tab.press("u")
  expect not is_dragging(tab)
  point(tab, sights.phone)
  wait(2s)
  tab.pointer_up()
  wait(3s)
  expect kinks(tab) == start and is_fixed_at(tab, "−6") and tab.is_disabled("Undo")
}

test "a drag goes on after the glass has gone" {
  set_time_limit(120s)
  tab = open()
  tab.click("Pull straight")
  wait(4s)
  sights = sights_of(tab, kinked_twin(tab, 6))
  point(tab, sights.rings[0])
  tab.pointer_down()
  start = kinks(tab)

  // In a window this big, a slack cord needs no magnifying.
  tab.press("e")
  wait(3s)
  tab.resize(1280, 1000)
  wait(500ms)
  camera = Camera(picture.twin(together), stage_of(tab))
  expect kinks(tab) == start and marks.glass_for(kinked_twin(tab, 6), camera) is none
  point(tab, camera.to_stage(spot(0.0, -140.0)))
  wait(2s)
  expect tab.is_visible("No kinks") and is_dragging(tab)
  tab.pointer_up()
  expect is_fixed_at(tab, "−6") and not is_dragging(tab)
}

test "a second finger on the glass doesn't take the drag from the first" {
  set_time_limit(120s)
  tab = open(is_touch: true)
  tab.click("Pull straight")
  wait(4s)
  (start, sights) = (kinks(tab), sights_of(tab, kinked_twin(tab, 6)))
  for i, ring in sights.rings { tab.finger_down(canvas, ring.x, ring.y, finger: i + 1) }
  tab.finger_move(canvas, sights.receiver.x, sights.receiver.y, finger: 2)
  wait(500ms)
  tab.finger_up(finger: 2)
  expect kinks(tab) == start
  tab.finger_move(canvas, sights.rings[0].x - 100.0, sights.rings[0].y)
  wait(500ms)
  tab.cancel_touch()
  expect kinks(tab)[0] < start[0] - 50 and not is_dragging(tab)
}
