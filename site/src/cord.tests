import ./fixtures { second, twirl }
import ./tangles

fn braided(turns: Int) -> Cord {
  var cord = Cord()
  twirl(edit cord, turns)
  cord.carry_to(together)
  cord.run(6 * second)
  cord
}

test "twist turns into a braid of the same handedness when the ends come together" {
  right = braided(6).winding.tally()
  expect right.total == 60 and right.braids > 30
  left = braided(-6).winding.tally()
  expect left.total == -60 and left.braids < -30
}

test "a cord with no turns in it doesn't braid" { expect braided(0).winding.tally().braids == 0 }

test "pulling the ends apart turns a braid back into twist" {
  var cord = braided(3)
  cord.carry_to(spot(1400.0, 0.0))
  cord.run(4 * second)
  expect cord.winding.tally() == winding.Tally { total: 30, twist: 30, braids: 0, reversed: 0 }
}

test "a hanging receiver spins the turns away" {
  var cord = braided(8)
  cord.let_hang()
  cord.run(14 * second)
  expect cord.winding.tally().total == 0 and cord.spin.abs() < 0.05
  cord.carry_to(at_ease)
  cord.run(3 * second)
  expect cord.winding.is_held_at(0) and cord.winding.tally().braids == 0
}

test "the hand keeps within reach, and out of the phone" (x: i16, y: i16) {
  place = allowed(spot(F64(x), F64(y)))
  expect place.length() <= reach + 1e-6
  expect bodies.phone.way_out(Vector.of(place, 0.0), 34.0) is none
}

test "a pull leaves kinks only if it's nearly straight, and they stay when the cord is slack" {
  var cord = braided(-6)
  cord.carry_to(spot(1500.0, 0.0))
  cord.run(4 * second)
  expect cord.winding.spiral.kinks().is_empty()
  cord.carry_to(spot(reach, 0.0))
  cord.run(3 * second)
  cord.carry_to(together)
  cord.run(4 * second)
  expect cord.winding.spiral.kinks().size == 2
  expect cord.winding.tally().reversed == -60 and cord.winding.is_held_at(-6)
}

test "the hand finds its way round the corner of the phone, and back" {
  var cord = Cord()
  for place in [together, spot(-200.0, 260.0), together] {
    cord.carry_to(place)
    cord.run(2 * second)
    expect (cord.receiver() - place).length() < 5.0
  }
}

test "a cord isn't wound round anything just by being carried to the far corners" {
  var cord = braided(each(-12, 0, 12))
  for place in [
    spot(165.0, -300.0),
    spot(reach, -300.0),
    spot(-200.0, reach),
    spot(-200.0, 260.0),
    together,
  ] {
    cord.carry_to(place)
    cord.run(2 * second)
    expect not cord.is_wound_round_phone() and not cord.is_wound_round_receiver()
  }
}

test "a cord that's lifted over the phone can be dragged back" {
  var cord = Cord()
  way = each(-2, 2)
  for (laps, is_wound) in [(way, true), (-way, false)] {
    tangles.lift_over_phone(edit cord, laps)
    cord.run(4 * second)
    expect cord.is_wound_round_phone() == is_wound
  }
}

test "a cord whose ends are flung together while they're hooked round each other doesn't jam" {
  var cord = Cord()
  cord.carry_to(together)
  cord.run(2 * second)
  tangles.swing(edit cord, -6)
  cord.carry_to(together)
  cord.run(3 * second)
  expect (cord.receiver() - together).length() < 5.0
  cord.let_hang()
  cord.run(6 * second)
  expect cord.receiver().y > 1100.0
}
