// A notch of a wheel is one twirl, and a trackpad's small steps add up to one.
import ./spiral { Handedness }

pub const notch = 90.0

// How far the wheel has turned toward the next twirl. Down is positive, and twirls to the right.
pub type Wheel { pub readonly travel: F64 = 0.0 }

pub fn Wheel.new() -> Wheel { Wheel {} }

// Gives the twirl that this step completes, if it completes one.
pub fn Wheel.turn(edit self, step: F64) -> Handedness? {
  claim if step.abs() >= notch {
    result == if step > 0.0 { :right } else { :left }
  }

  // Scrolling one way forgets any part of a scroll the other way.
  is_same_way = if step > 0.0 { @travel > 0.0 } else { @travel < 0.0 }
  if step != 0.0 and not is_same_way { @travel = 0.0 }
  @travel += step
  if @travel.abs() < notch { return none }
  handedness = if @travel > 0.0 { Handedness.right } else { :left }
  @travel = 0.0
  handedness
}
