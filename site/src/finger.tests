import ./cord { Cord }
import ./geometry { spot }

const second = 240

// A cord that's held out fairly straight, with three reversed coils and no twist.
fn kinked() -> Cord {
  var cord = Cord()
  for _ in 0..6 { cord.twirl(:left) }
  cord.run(3 * second)
  cord.carry_to(spot(3000.0, 0.0))
  cord.run(4 * second)
  cord.carry_to(spot(1300.0, 0.0))
  cord.run(3 * second)
  cord
}

fn first_kink(cord: Cord) -> Spot { place_of(cord.rod.path, cord.winding.spiral.kinks()[0]) }

test "a finger takes a kink if it can, or else the cord, or else nothing" {
  cord = kinked()
  expect cord.finger_at(first_kink(cord) - spot(25.0, 0.0), 30.0).kink()
    == cord.winding.spiral.kinks()[0]
  expect cord.finger_at(cord.rod.path.place(9).xy(), 30.0) is :hooking(9, _)
  expect cord.finger_at(first_kink(cord) + spot(0.0, 40.0), 30.0) == :away
}

test "a kink follows the finger along the cord, and stays where it's left" {
  var cord = kinked()
  cord.touch(first_kink(cord), 30.0)
  tip = cord.rod.path.place(12).xy()
  cord.move_finger(tip)
  cord.run(2 * second)
  cord.lift_finger()
  cord.run(second)
  expect (first_kink(cord) - tip).length() < 25.0
  expect cord.winding.tally() == winding.Tally { total: -60, twist: 0, braids: 0, reversed: -60 }
}

test "a finger that goes past the end of the cord takes both kinks off it" {
  var cord = kinked()
  cord.touch(first_kink(cord), 30.0)
  cord.move_finger(each(spot(-200.0, -300.0), spot(1600.0, -100.0)))
  cord.run(3 * second)
  expect cord.winding.spiral.kinks().is_empty() and cord.finger == :away
  expect cord.winding.is_held_at(-6) and cord.winding.tally().reversed == 0
}

test "a hanging receiver doesn't get rid of kinks, until they're shooed off" {
  var cord = kinked()
  cord.let_go()
  cord.run(8 * second)
  expect cord.winding.spiral.kinks().size == 2 and cord.winding.tally().total == -60
  cord.shoo_a_kink()
  cord.run(16 * second)
  expect cord.winding.spiral.kinks().is_empty() and cord.winding.tally().total == 0
}

test "there's nothing to shoo on a cord with no kinks" { expect shooing(Winding()) == :away }

test "kinks that are chased off a straight cord stay off, until it's twirled again" {
  var cord = kinked()
  cord.carry_to(spot(3000.0, 0.0))
  cord.run(2 * second)
  cord.shoo_a_kink()
  cord.run(4 * second)
  expect cord.is_nearly_straight() and cord.winding.spiral.kinks().is_empty()
  cord.twirl(:left)
  cord.run(second)
  expect cord.winding.spiral.kinks().size == 2
}
