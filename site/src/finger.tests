import ./cord { Cord }
import ./fixtures { second }
import ./geometry { spot }
import ./steering

// A cord that's held out fairly straight, with three reversed coils and no twist.
fn kinked() -> Cord {
  var cord = Cord()
  for _ in 0..6 { cord.twirl(:left) }
  cord.run(3 * second)
  cord.carry_to(spot(3000.0, 0.0))
  cord.run(4 * second)
  cord.carry_to(spot(1300.0, 0.0))
  cord.run(3 * second)
  cord
}

fn first_kink(cord: Cord) -> Spot { place_of(cord.rod.path, cord.winding.spiral.kinks()[0]) }

test "a finger takes a kink if it can, or else the cord, or else nothing" {
  cord = kinked()
  expect cord.finger_at(first_kink(cord) - spot(25.0, 0.0), 30.0).kink()
    == cord.winding.spiral.kinks()[0]
  expect cord.finger_at(cord.rod.path.place(9).xy(), 30.0) is :dragging_cord(9, _)
  expect cord.finger_at(first_kink(cord) + spot(0.0, 40.0), 30.0) == :away
}

test "a kink follows the finger along the cord, and stays where it's left" {
  var cord = kinked()
  cord.touch(first_kink(cord), 30.0)
  tip = cord.rod.path.place(12).xy()
  cord.move_finger(tip)
  cord.run(2 * second)
  cord.lift_finger()
  cord.run(second)
  expect (first_kink(cord) - tip).length() < 25.0
  expect cord.winding.tally() == winding.Tally { total: -60, twist: 0, braids: 0, reversed: -60 }
}

test "a finger that goes past the end of the cord takes both kinks off it" {
  var cord = kinked()
  cord.touch(first_kink(cord), 30.0)
  cord.move_finger(each(spot(-200.0, -300.0), spot(1600.0, -100.0)))
  cord.run(3 * second)
  expect cord.winding.spiral.kinks().is_empty() and cord.finger == :away
  expect cord.winding.is_held_at(-6) and cord.winding.tally().reversed == 0
}

test "a hanging receiver doesn't get rid of kinks, until they're chased off" {
  var cord = kinked()
  cord.let_hang()
  cord.run(8 * second)
  expect cord.winding.spiral.kinks().size == 2 and cord.winding.tally().total == -60
  cord.chase_a_kink()
  cord.run(16 * second)
  expect cord.winding.spiral.kinks().is_empty() and cord.winding.tally().total == 0
}

test "there's nothing to chase on a cord with no kinks" { expect chasing(Winding()) == :away }

test "kinks that are chased off a straight cord stay off, until it's twirled again" {
  var cord = kinked()
  cord.carry_to(spot(3000.0, 0.0))
  cord.run(2 * second)
  cord.chase_a_kink()
  cord.run(4 * second)
  expect cord.is_nearly_straight() and cord.winding.spiral.kinks().is_empty()
  cord.twirl(:left)
  cord.run(second)
  expect cord.winding.spiral.kinks().size == 2
}

test "a kink that's taken from afar stays put while the cord is flung about" {
  var cord = kinked()
  kinks = cord.winding.spiral.kinks()
  kink = kinks[each(0, 1)]
  cord.take_kink(kink)

  // The pointer rests where the receiver is about to be.
  resting = spot(600.0, 500.0)
  cord.carry_to(resting)
  for _ in 0..2 * second {
    steering.steer_kink(edit cord, kink, resting, resting, 60.0)
    cord.tick()
    expect cord.finger.kink() == kink and cord.winding.spiral.kinks() == kinks
  }
}

test "a kink that's steered onto a body goes off that end of a slack cord, even if it's dropped" {
  var cord = kinked()
  cord.carry_to(spot(500.0, 0.0))
  cord.run(3 * second)
  kink = cord.winding.spiral.kinks()[each(0, 1)]
  (tip, way) = each((spot(0.0, -140.0), Way.to_phone), (cord.receiver(), Way.to_receiver))
  cord.take_kink(kink)
  steering.steer_kink(edit cord, kink, spot(900.0, 300.0), tip, 60.0)
  if each(false, true) { cord.lift_finger() }
  cord.run(10)
  expect cord.finger.kink() is some(moved) and (moved - kink) * way.step > 0
  cord.run(4 * second)
  expect cord.winding.spiral.kinks().is_empty() and cord.winding.is_held_at(-6)
}

test "a ring that lies over the phone can still be led toward the receiver, and left" {
  var cord = kinked()
  kink = cord.winding.spiral.kinks()[0]
  (pressed, step) = each((spot(-60.0, -140.0), 40.0), (spot(10.0, -140.0), 80.0))
  cord.take_kink(kink)
  steering.steer_kink(edit cord, kink, pressed, pressed + spot(step, 0.0), 60.0)
  cord.run(second)
  cord.lift_finger()
  cord.run(second)
  expect (first_kink(cord).x - place_of(cord.rod.path, kink).x - step).abs() < 10.0
}
