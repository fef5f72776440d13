// Steering a kink from afar, as by its ring in the magnifying glass.
import ./bodies { phone }
import ./cord { Cord }
import ./geometry { Spot }
import ./grab { is_on_receiver }
import ./kinking { Way }

// A kink that was taken at this bead goes as far from there as the pointer has gone from where it
// was pressed. So it doesn't slide when the cord or the view moves.
pub fn steer_kink(edit cord: Cord, bead: Int, pressed: Spot, tip: Spot, reach_of_tip: F64) {
  end = end_dragged_onto(cord, pressed, tip, reach_of_tip)
  cord.aim_finger(if end is some(way) { :off(way) } else { :beside(bead, tip - pressed) })
}

// The glass can lie over the phone or the receiver, so being on one isn't enough. The pointer has
// to have left the ring that it pressed, and come toward that body.
fn end_dragged_onto(cord: Cord, pressed: Spot, tip: Spot, reach_of_tip: F64) -> Way? {
  if (tip - pressed).length() < reach_of_tip { return none }
  receiver = cord.receiver_body()
  end = if phone.gap(tip) < receiver.gap(tip) { Way.to_phone } else { :to_receiver }
  body = if end == :to_phone { phone } else { receiver }

  // A whole fingertip's reach would leave nowhere to stop on the last few coils.
  is_on_it =
    body.gap(tip) < reach_of_tip / 2.0 or (end == :to_receiver and is_on_receiver(cord, tip, 0.0))
  if is_on_it and body.gap(tip) < body.gap(pressed) { end } else { none }
}
