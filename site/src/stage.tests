import test_tabs { BrowserTab, TestColor, becomes_true, css, wait }

import ./camera { Camera }
import ./cord { Cord, together }
import ./finger
import ./geometry { Spot }
import ./paint/marks
import ./picture {
  canvas, is_cream, is_ringed, pixels_of, point, pull_straight, pulled_twin, receiver_pixel,
  settle_with_kink_at, stage_of, touch_kink, twin, twirl_left,
}
import ./visit { click_times, is_dragging, kinks, open, shares, tenths, total }

with test_tabs

test "dragging the receiver to the edge of the stage pulls the cord straight, and it stays held" {
  tab = open()
  palm = receiver_pixel(tab) + spot(52.0, 12.0)
  expect is_skin(tab.color_at(canvas, palm.x, palm.y))
  point(tab, palm)
  expect tab.is_visible(css("canvas.can-grab"))
  tab.pointer_down()
  point(tab, spot(stage_of(tab).x - 20.0, 400.0))
  wait(5s)
  tab.pointer_up()
  expect shares(tab) == ["0.0", "0.0", "−6.0"] and tab.is_visible("Fixed while held")
  expect not is_dragging(tab)
}

test "dragging the bare wall does nothing" {
  tab = open()
  point(tab, spot(60.0, 500.0))
  expect not tab.is_visible(css("canvas.can-grab"))
  tab.pointer_down()
  point(tab, spot(900.0, 400.0))
  wait(3s)
  expect tenths(shares(tab)[1]) < -30 and not is_dragging(tab)
}

test "a kink can be dragged along the cord, and then off its end" {
  tab = open()
  pixels = pull_straight(tab)
  point(tab, pixels[kinks(tab)[0]])
  tab.pointer_down()
  point(tab, pixels[120])
  wait(2s)
  expect (kinks(tab)[0] - 120).abs() < 15 and shares(tab)[2] == "−6.0"
  point(tab, pixels[0] - spot(40.0, 40.0))
  wait(2s)
  expect tab.is_visible("No kinks") and total(tab) == "−6"
}

test "a second finger doesn't take the receiver from the first, and an interruption ends the drag" {
  tab = open(is_touch: true)
  start = receiver_pixel(tab)
  tab.finger_down(canvas, start.x, start.y)
  tab.finger_down(canvas, start.x, start.y + 30.0, finger: 2)
  tab.finger_move(canvas, 920.0, 400.0, finger: 2)
  wait(2s)
  tab.finger_up(finger: 2)
  expect tenths(shares(tab)[1]) < -30 and is_dragging(tab)
  tab.cancel_touch()
  expect not is_dragging(tab) and total(tab) == "−6"
}

type Ending = cord_first | receiver_first | interrupted

test "one finger carries the receiver while another has the cord, and the turns never move" {
  set_time_limit(90s)
  tab = open(is_touch: true)
  ending = each(Ending.cord_first, :receiver_first, :interrupted)
  start = receiver_pixel(tab)
  by_the_socket = Camera(twin(together), stage_of(tab)).to_stage(spot(5.0, 25.0))
  always(
    () => total(tab) == "−6" and tab.is_visible("Fixed while held"),
    () => {
      tab.finger_down(canvas, start.x, start.y)
      tab.finger_down(canvas, by_the_socket.x, by_the_socket.y, finger: 2)
      tab.finger_move(canvas, start.x + 150.0, start.y)
      tab.finger_move(canvas, by_the_socket.x - 60.0, by_the_socket.y + 80.0, finger: 2)
      wait(500ms)
      if ending == :interrupted {
        tab.cancel_touch()
      } else {
        (first, last) = if ending == :cord_first { (2, 1) } else { (1, 2) }
        tab.finger_up(finger: first)
        wait(300ms)

        // Whichever finger is left has hold of something.
        expect is_dragging(tab)
        tab.finger_up(finger: last)
      }

      wait(500ms)
    },
  )

  expect not is_dragging(tab)
}

test "a hanging receiver can be picked up by hand" {
  set_time_limit(90s)
  tab = open()
  tab.click("Let it hang")
  wait(10s)
  var hanging = Cord()
  hanging.let_hang()
  hanging.run(2000)
  camera = Camera(hanging, stage_of(tab))

  // The receiver is upside down, so a hand would be on its left.
  palm = camera.to_stage(hanging.receiver() - spot(62.0, 0.0))
  expect not is_skin(tab.color_at(canvas, palm.x, palm.y))
  point(tab, camera.to_stage(hanging.receiver()))
  tab.pointer_down()
  tab.pointer_up()
  wait(1s)
  expect total(tab) == "0" and tab.is_visible("Fixed while held")
}

// The colors across the cord at this pixel, where it runs from the upper left to the lower right.
fn colors_across(tab: BrowserTab, pixel: Spot) -> List<TestColor> {
  List.filled_by(9, i => tab.color_at(canvas, pixel.x, pixel.y + F64(i - 4) * 1.5))
}

// Gold that's in the shade has as little green as red wire does, so the hue has to tell them apart.
// In degrees, that's 8 for red and 42 for gold, and this cuts at 25.
fn is_red(color: TestColor) -> Bool {
  (r, g, b) = (color.r, color.g, color.b)
  r > 150 and g < 110 and 60 * (g - b) < 25 * (r - b)
}

fn is_gold(color: TestColor) -> Bool { color.r > 150 and color.g > 120 and color.b < 100 }

test "red wire is red on either side of a coil, and gold isn't, even by its dark edge" {
  expect is_red(TestColor { r: 233, g: 81, b: 58, a: 255 })
  expect is_red(TestColor { r: 184, g: 42, b: 20, a: 255 })
  expect not is_red(TestColor { r: 156, g: 105, b: 18, a: 255 })
}

test "the picture is gold between the kinks and red elsewhere, and has rings only at the kinks" {
  set_time_limit(90s)
  tab = open()
  pixels = pull_straight(tab)
  kink = kinks(tab)[0]
  expect colors_across(tab, pixels[kink + 18]).any(is_gold)
  expect is_ringed(tab, pixels[kink]) and is_ringed(tab, pixels[kink + 36])
  for bead in [kink - 90, kink + 130] {
    expect colors_across(tab, pixels[bead]).any(is_red)
    expect not colors_across(tab, pixels[bead]).any(is_gold) and not is_ringed(tab, pixels[bead])
  }

  tab.click("Chase a kink")
  wait(6s)
  expect not is_ringed(tab, pixels[kink])
}

// Whether there's writing just outside a ring here, on either side of the cord.
fn is_labeled(tab: BrowserTab, pixel: Spot, across: Spot) -> Bool {
  [across, -across].any(side => {
    middle = pixel + side.times(spot(31.0, 23.0))
    any i in -6..6 {
      is_cream(tab.color_at(canvas, middle.x + F64(i), middle.y + 1.0))
    }
  })
}

// Looks at each kink, at its mirror image along the cord, and at the cord's ends. Kinks open the
// coils out, so the twin needs its own in the same places.
fn expect_marks_only_at(tab: BrowserTab, marked: [Int], settled: Cord) {
  expect tab.count(css(".strip circle")) == marked.size
  pixels = pixels_of(tab, settled)
  across = (pixels[960] - pixels[0]).normalize_or_zero().perpendicular()
  for bead in marked + marked.map(kink => 960 - kink) + [0, 960] {
    expect is_ringed(tab, pixels[bead]) == marked.has(bead)
    expect is_labeled(tab, pixels[bead], across) == marked.has(bead)
  }

  glass =
    marks.glass_for(settled, Camera(settled, stage_of(tab))) else panic("the view is far back")
  for kink in settled.winding.spiral.kinks() {
    magnified = glass.camera.to_stage(finger.place_of(settled.rod.path, kink))
    expect is_ringed(tab, magnified, radius: 22.0)
  }
}

test "a stretch that runs off either end is gold to that end, and is marked only at its one kink" {
  set_time_limit(240s)
  (leader, end, stop) = each((0, 0, 130), (1, 960, 830))
  tab = open()
  pixels = pull_straight(tab)

  // Nine reversed coils are too many to go off the end between two frames.
  click_times(tab, "Twirl left", 12)
  wait(5s)
  point(tab, pixels[kinks(tab)[0] + 108 * leader])
  tab.pointer_down()
  point(tab, pixels[end].mix(pixels[stop], -0.3))
  expect becomes_true(3s, () => tab.is_visible("1 kink"))
  point(tab, pixels[stop])
  wait(1s)
  tab.pointer_up()
  wait(2s)

  var settled = pulled_twin(tab)
  for turns in [9, 9] { twirl_left(edit settled, turns) }
  touch_kink(edit settled, leader)
  settled.move_finger(
    finger.place_of(settled.rod.path, end).mix(finger.place_of(settled.rod.path, stop), -0.3)
  )
  while settled.winding.spiral.kinks().size == 2 { settled.tick() }
  settle_with_kink_at(edit settled, stop)

  kink = kinks(tab)[0]
  expect (kink - stop).abs() < 10
  expect_marks_only_at(tab, [kink], settled)
  reversed = colors_across(tab, pixels[(end + kink) / 2])
  expect reversed.any(is_gold) and not reversed.any(is_red)
  expect colors_across(tab, pixels[480]).any(is_red)
    and not colors_across(tab, pixels[480]).any(is_gold)
}

test "the marks follow a pair of kinks that's dragged up the cord, and stay with it as it hangs" {
  set_time_limit(120s)
  tab = open()
  pixels = pull_straight(tab)
  point(tab, pixels[kinks(tab)[0]])
  tab.pointer_down()
  point(tab, pixels[200])
  wait(2s)
  tab.pointer_up()
  wait(1s)
  marked = [kinks(tab)[0], kinks(tab)[0] + 36]

  var settled = pulled_twin(tab)
  twirl_left(edit settled, 6)
  touch_kink(edit settled, 0)
  settle_with_kink_at(edit settled, 200)
  expect (marked[0] - 200).abs() < 15
  expect_marks_only_at(tab, marked, settled)

  tab.click("Let it hang")
  wait(10s)
  settled.let_hang()
  settled.run(2400)
  expect_marks_only_at(tab, marked, settled)
}

fn is_skin(color: TestColor) -> Bool { color.r == 201 and color.g == 141 and color.b == 98 }

test "a finger drags the cord aside, and leaves it when the pointer lets go" {
  set_time_limit(90s)
  tab = open()
  pixels = pull_straight(tab)
  middle = pixels[120]
  point(tab, middle)
  tab.pointer_down()
  point(tab, middle + spot(0.0, 120.0))
  wait(1s)
  expect not colors_across(tab, middle).any(is_red)
  tab.pointer_up()
  wait(5s)
  expect colors_across(tab, middle).any(is_red) and total(tab) == "−6"
}
