// Gestures that get the cord caught. Laps go counterclockwise, or clockwise if they're negative.
import math { tau }

import ./cord { Cord }
import ./finger
import ./geometry { Spot, spot }

fn circle(center: Spot, radius: F64, laps: Int, ticks_a_lap: Int) -> List<Spot> {
  List.filled_by(laps.abs() * ticks_a_lap, tick => {
    angle = (tau * F64(tick) / F64(ticks_a_lap)).copysign(F64(laps))
    center + spot(angle.sin(), angle.cos()) * radius
  })
}

// Swings the receiver round like a skipping rope, a lap a second.
pub fn swing(edit cord: Cord, laps: Int) {
  for place in circle(spot(400.0, 200.0), 300.0, laps, 240) {
    cord.carry_to(place)
    cord.tick()
  }
}

// Lets the receiver hang, and then lifts it by its cord over the top of the phone. The first lap
// only takes up the slack.
pub fn lift_over_phone(edit cord: Cord, laps: Int) {
  cord.let_hang()
  cord.run(960)
  cord.touch(cord.rod.path.place(78).xy(), 5.0)
  for place in circle(spot(0.0, -140.0), 200.0, laps, 960) {
    cord.move_finger(place)
    cord.tick()
  }

  cord.lift_finger()
}

// Drags the last kink along the cord, round whatever is in the way, and leaves it near this bead.
pub fn lead_last_kink_to(edit cord: Cord, bead: Int) {
  start = cord.winding.spiral.kinks().last() else return
  step = if bead > start { 12 } else { -12 }
  cord.touch(finger.place_of(cord.rod.path, start), 5.0)
  for _ in 0..960 {
    kink = cord.finger.kink() else break
    if (bead - kink) * step <= 0 { break }
    cord.move_finger(finger.place_of(cord.rod.path, (kink + step).clamp(0, 960)))
    cord.tick()
  }

  cord.lift_finger()
}
