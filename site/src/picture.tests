// Finds things on the page's canvas, for the tests that point at them.
import test_tabs { BrowserTab, TestColor, css, wait }

import ./camera { Camera }
import ./cord { Cord, reach, together }
import ./finger
import ./fixtures { twirl }
import ./geometry { Spot, spot }

pub const canvas = css("canvas")

pub fn stage_of(tab: BrowserTab) -> Spot {
  box = tab.bounding_box(canvas)
  spot(box.width, box.height)
}

// A cord that has settled with its receiver here. It tells a test where things are on the page.
pub fn twin(receiver: Spot) -> Cord {
  var settled = Cord()
  settled.carry_to(receiver)
  settled.run(1000)
  settled
}

// Where the receiver is when the page opens.
pub fn receiver_pixel(tab: BrowserTab) -> Spot {
  Camera(twin(together), stage_of(tab)).to_stage(together)
}

pub fn point(tab: BrowserTab, pixel: Spot) { tab.point_at(canvas, pixel.x, pixel.y) }

// Pulls the page's cord straight, and returns where on the stage each of its beads then is.
pub fn pull_straight(tab: BrowserTab) -> List<Spot> {
  tab.click("Pull straight")
  wait(5s)
  pixels_of(tab, pulled_twin(tab))
}

pub fn pulled_twin(tab: BrowserTab) -> Cord {
  stage = stage_of(tab)
  twin(spot(stage.x, 0.6 * stage.y).normalize_or_zero() * reach)
}

pub fn pixels_of(tab: BrowserTab, settled: Cord) -> List<Spot> {
  camera = Camera(settled, stage_of(tab))
  List.filled_by(961, bead => camera.to_stage(finger.place_of(settled.rod.path, bead)))
}

pub fn is_cream(color: TestColor) -> Bool { color.r > 190 and color.g > 190 and color.b > 170 }

// A ring's radius is about 11 pixels when the cord is pulled straight.
pub fn is_ringed(tab: BrowserTab, pixel: Spot, radius: F64 = 11.0) -> Bool {
  // Its line may cover only one pixel fully, so none can be skipped.
  [radius, -radius].all(down => any i in -6..=6 {
    is_cream(tab.color_at(canvas, pixel.x, pixel.y + down + F64(i)))
  })
}

// The rest are for doing to a twin what a test has done to the page's cord.

pub fn twirl_left(edit settled: Cord, turns: Int) {
  twirl(edit settled, -turns)
  settled.run(1200)
}

pub fn touch_kink(edit settled: Cord, index: Int) {
  settled.touch(finger.place_of(settled.rod.path, settled.winding.spiral.kinks()[index]), 5.0)
}

// Points the finger straight at this bead, lifts it once its kink is there, and lets the cord
// settle.
pub fn settle_with_kink_at(edit settled: Cord, bead: Int) {
  for _ in 0..480 {
    settled.move_finger(finger.place_of(settled.rod.path, bead))
    settled.tick()
  }

  settled.lift_finger()
  settled.run(480)
}
