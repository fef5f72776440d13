// Plays with the cord at random, far more roughly than a person would, and measures the picture.
import random

import ./bodies
import ./cord { Cord, reach, together }
import ./finger
import ./fixtures { second }
import ./geometry { Spot, spot }
import ./measure
import ./puzzle { Puzzle }
import ./rod { handle, plug, socket }
import ./spiral { coil_count, piece_count }
import ./steering
import ./tangles
import ./winding { Winding }
import ./wire

fn anywhere(edit dice: random.Rng) -> Spot {
  spot(dice.float() - 0.3, dice.float() - 0.4) * [500.0, 1200.0, 6000.0][dice.below(3)]
}

fn fidget(edit cord: Cord, edit dice: random.Rng) {
  match dice.below(12) {
    0..=3 => cord.carry_to(anywhere(edit dice))
    4 | 5 => for _ in 0..dice.below(13) { cord.twirl(:left) }
    6 => for _ in 0..dice.below(13) { cord.twirl(:right) }
    7 => cord.let_hang()
    8 | 9 => {
      cord.touch(finger.place_of(cord.rod.path, dice.below(piece_count)), 80.0)
      cord.move_finger(anywhere(edit dice))
    }
    10 => cord.chase_a_kink()
    else => cord.lift_finger()
  }
}

fn check_picture(cord: Cord) {
  beads = wire.beads(cord)
  expect measure.changes_of_handedness(beads) == cord.winding.spiral.kinks()

  // A ring is centered by `place_of`, which has to be well within its radius of the drawn wire's
  // middle.
  expect every at, bead in beads {
    (finger.place_of(cord.rod.path, at) - bead.center.xy()).length() < 5.0
  }

  measure.expect_clear(beads)
  if cord.winding.grip is :held(turns) and cord.winding.is_held_at(turns) {
    expect measure.linking_number(cord) == F64(coil_count + turns)
  }
}

test "rough play breaks no rule, and leaves nothing that can't be undone" {
  set_time_limit(120s)
  var cord = Cord(), dice = random.new(each(4, 11, 17, 21, 24, 28))
  for _ in 0..40 {
    fidget(edit cord, edit dice)
    cord.run(20 + dice.below(2 * second))
    check_picture(cord)
  }

  cord.lift_finger()
  cord.carry_to(spot(900.0, 300.0))
  cord.run(2 * second)
  cord.let_hang()
  for _ in 0..12 {
    cord.chase_a_kink()
    cord.run(3 * second)
  }

  expect cord.winding.spiral.kinks().is_empty()
  expect cord.winding.tally().total.abs() <= 2 and cord.receiver().y > 1100.0
}

test "the picture of each puzzle's cord keeps the rules, from its first frame and through rough play" {
  set_time_limit(120s)
  index = each(0..8)
  var cord = Puzzle.all[index].cord(), dice = random.new(index)
  for _ in 0..10 {
    check_picture(cord)
    cord.run(second / 5)
  }

  for _ in 0..20 {
    fidget(edit cord, edit dice)
    cord.run(20 + dice.below(2 * second))
    check_picture(cord)
  }
}

test "the picture keeps the rules all the way to a cord that's inside out, and back by Undo" {
  set_time_limit(120s)
  var cord = Puzzle.inside_out.cord()
  cord.let_hang()
  cord.run(5 * second)
  cord.touch(finger.place_of(cord.rod.path, 36), 5.0)
  cord.move_finger(spot(0.0, 3000.0))
  for _ in 0..60 {
    cord.run(second)
    check_picture(cord)
  }

  cord.carry_to(together)
  cord.run(3 * second)
  expect cord.winding.is_held_at(-160)
  check_picture(cord)

  // That's the longest move there is. Held, the cord would be left with 154 turns of twist.
  expect not cord.can_undo()
  cord.let_hang()
  cord.undo()
  cord.carry_to(together)
  for _ in 0..10 {
    check_picture(cord)
    cord.run(second / 5)
  }

  expect cord.winding.is_held_at(-6) and cord.winding.spiral.kinks() == [36]
}

test "steering kinks from afar breaks no rule, however the cord is carried meanwhile" {
  set_time_limit(120s)
  var cord = Cord(), dice = random.new(each(0..4))
  for _ in 0..6 { cord.twirl(:left) }
  for _ in 0..6 {
    cord.carry_to(together)
    cord.run(second)
    cord.carry_to(spot(reach, 0.0))
    cord.run(3 * second)
    kinks = cord.winding.spiral.kinks()
    (kink, pressed) = (kinks[dice.below(kinks.size)], anywhere(edit dice))
    cord.take_kink(kink)
    for _ in 0..4 {
      cord.carry_to(anywhere(edit dice))
      steering.steer_kink(edit cord, kink, pressed, anywhere(edit dice), 60.0)
      cord.run(20 + dice.below(second))
      check_picture(cord)
      expect cord.winding.is_held_at(-6)
    }

    cord.lift_finger()
  }
}

// The model watches from outside. It knows when it put a finger down, and sees if a kink then
// shifts.
test "Undo in rough play goes back to before the last move, and breaks no rule" {
  set_time_limit(240s)
  index = each(0..8)
  var cord = Puzzle.all[index].cord(), dice = random.new(100 + index), undone = 0
  var touched = copy cord.winding, expected: Winding? = none
  for _ in 0..40 {
    kinks = cord.winding.spiral.kinks()
    seen = wire.beads(cord)
    match dice.below(8) {
      0 if not kinks.is_empty() => {
        touched = cord.winding
        cord.touch(finger.place_of(cord.rod.path, kinks[dice.below(kinks.size)]), 5.0)
        if dice.below(3) > 0 { cord.move_finger(anywhere(edit dice)) }
      }
      0 | 1 => {
        touched = cord.winding
        cord.chase_a_kink()
      }
      2 => cord.lift_finger()
      3 => cord.carry_to(anywhere(edit dice))
      4 => for _ in 0..dice.below(7) {
        cord.twirl(if index % 2 == 0 { :left } else { :right })
      }
      5 => cord.let_hang()
      else => {
        was = copy cord
        cord.undo()
        if expected is some(then) and fits(then, was.winding) {
          expect cord.winding.spiral == then.spiral and cord.finger == :away
          expect cord.winding.turned == (if was.is_held() { was.winding } else { then }).turned
          expect cord.winding.grip == was.winding.grip and cord.hand_target == was.hand_target
          expected = none
          undone += 1
        } else {
          expect cord == was
        }
      }
    }

    check_picture(cord)
    expect measure.near_miss(seen, wire.beads(cord), 6, 2.0) is none
    for _ in 0..20 + dice.below(second) {
      (has_kink, spiral) = (cord.finger.kink() is not none, copy cord.winding.spiral)
      cord.tick()
      if has_kink and cord.winding.spiral != spiral { expected = touched }
      measure.expect_clear(wire.beads(cord))
    }
  }

  expect undone > 0 or Puzzle.all[index] == :twins
}

// Whether the earlier gold would leave at most twelve turns of twist and braid, at two turns a
// coil.
fn fits(then: Winding, now: Winding) -> Bool {
  :held(turns) = now.grip else return true
  now.grip == then.grip or (6 * turns + then.spiral.reversed_pieces()).abs() <= 6 * 12
}

// With seed 64, a kink is pressed into another strand for a few ticks. With 24, 102, 167 and
// 251, a bend is crushed for a tick or two.
test "the wire keeps clear at every tick of rough play, and doesn't cross itself between two" {
  set_time_limit(240s)
  var cord = Cord(), dice = random.new(each(4, 7, 24, 64, 102, 167, 251)), before = wire.beads(cord)
  for _ in 0..40 {
    fidget(edit cord, edit dice)
    for _ in 0..20 + dice.below(2 * second) {
      cord.tick()
      beads = wire.beads(cord)
      measure.expect_clear(beads)
      expect measure.near_miss(before, beads, 6, 2.0) is none
      expect measure.changes_of_handedness(beads) == cord.winding.spiral.kinks()
      before = beads
    }
  }
}

// As seen from the front, the whole line of the cord is outside both bodies, apart from the coils
// that are plugged into them. So it can't have got from one side of a body to the other.
fn expect_outside_bodies(cord: Cord) {
  places = cord.rod.path.places().map(place => geometry.vector(place.x, place.y))
  receiver = bodies.receiver(places[plug], places[handle])
  for body in [bodies.phone, receiver] {
    expect every link in socket + 3..plug - 3 {
      geometry.approach(places[link], places[link + 1], body.from, body.to).between.length()
        > 0.75 * body.radius
    }
  }
}

test "a cord that's wound tight round either body stays outside it, wherever its kinks are left" {
  set_time_limit(120s)
  var cord = Cord()
  cord.carry_to(spot(reach, 0.0))
  cord.run(3 * second)
  laps = each(-4, 3, 5)
  if each(true, false) {
    tangles.swing(edit cord, laps)
  } else {
    tangles.lift_over_phone(edit cord, laps)
  }

  cord.carry_to(spot(reach, 0.0))
  cord.run(4 * second)
  for end in [36, piece_count - 12] {
    var dragged = copy cord
    start = dragged.winding.spiral.kinks().last() else panic("a pull leaves kinks")
    for step in 1..=30 {
      tangles.lead_last_kink_to(edit dragged, start + (end - start) * step / 30)
      for _ in 0..second / 2 {
        dragged.tick()
        expect_outside_bodies(dragged)
      }

      check_picture(dragged)
    }
  }
}

test "wherever in its swing the receiver is flung at the phone, it gets there and comes away again" {
  set_time_limit(120s)
  var swung = Cord()
  swung.carry_to(together)
  swung.run(2 * second)
  tangles.swing(edit swung, each(-6, -5, -4, 4))
  twirls = each(0, 2, 8)
  for _ in 0..8 {
    var flung = copy swung
    for _ in 0..twirls { flung.twirl(:left) }
    for place in [together, spot(1200.0, 0.0)] {
      flung.carry_to(place)
      for _ in 0..20 {
        flung.run(second / 10)
        measure.expect_clear(wire.beads(flung))
      }

      expect (flung.receiver() - place).length() < 10.0
      check_picture(flung)
    }

    swung.tick()
  }
}
