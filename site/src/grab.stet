// What a pointer is on, and so would take if it were pressed.
import ./camera { Camera }
import ./cord { Cord }
import ./geometry { Spot, Vector, spot }
import ./paint/marks { magnified_kink }

// On the cord, the finger takes a kink if there's one in reach.
pub type Grab = ring_in_glass(kink: Int) | receiver | cord

pub fn at(cord: Cord, camera: Camera, pixel: Spot) -> Grab? {
  // The glass is painted over everything else, so its rings come first.
  if magnified_kink(cord, camera, pixel) is some(kink) { return :ring_in_glass(kink) }

  // A kink that's right beside the receiver has to be reachable too.
  tip = camera.to_world(pixel)
  finger = cord.finger_at(tip, camera.reach_of_tip())
  if finger.kink() is none and is_on_receiver(cord, tip, camera.reach_of_tip()) { return :receiver }
  if finger == :away { none } else { :cord }
}

// The hand that's holding the receiver counts as part of it.
pub fn is_on_receiver(cord: Cord, tip: Spot, reach_of_tip: F64) -> Bool {
  palm = cord.receiver() + spot(cord.tilt().cos(), cord.tilt().sin()) * 70.0
  cord.receiver_body().way_out(Vector.of(tip, 0.0), reach_of_tip) is not none
    or (cord.is_held() and (tip - palm).length() < 55.0)
}
