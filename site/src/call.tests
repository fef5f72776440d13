import ./cord { reach, together }
import ./finger
import ./fixtures { second, twirl, wound }
import ./geometry { spot }
import ./spiral { piece_count }
import ./steering
import ./tangles

fn pass(edit call: Call, edit cord: Cord, seconds: Int) {
  for _ in 0..10 * seconds {
    cord.run(24)
    call.watch(cord, 0.1)
  }
}

test "a cord that's twisted to the right won't kink, and the advice says why" {
  var call = Call(), cord = Cord()
  twirl(edit cord, 2)
  cord.carry_to(spot(reach, 0.0))
  pass(edit call, edit cord, 3)
  expect call.done.is_empty() and call.advice(cord).contains("twisted to the right")
  twirl(edit cord, -2)
  pass(edit call, edit cord, 2)
  expect call.done == [:kink] and call.heard() == "(A chair creaks.)"
  pass(edit call, edit cord, 4)
  expect call.heard() is none
}

test "kinks that are twirled away, or thrown out with their cord, weren't chased" {
  var call = Call(), cord = Cord()
  cord.carry_to(spot(reach, 0.0))
  pass(edit call, edit cord, 3)
  if each(true, false) {
    twirl(edit cord, 6)
  } else {
    cord.chase_a_kink()
    call.watch(cord, 0.1)
    cord = Cord()
    call.forget_cord()
  }

  pass(edit call, edit cord, 3)
  expect cord.winding.spiral.kinks().is_empty() and call.done == [:kink]
}

// A straight cord whose only gold is a few pieces, which a finger has left there.
fn straight_with_a_sliver(from: Int, to: Int) -> Cord {
  var cord = Cord.wound(wound(-6, [(from, to)]))
  cord.take_kink(cord.winding.spiral.kinks()[0])
  cord.carry_to(spot(reach, 0.0))
  cord.run(3 * second)
  cord.lift_finger()
  cord
}

fn pass_a_second(edit call: Call, edit cord: Cord, frames: Int) {
  for frame in 0..frames {
    cord.run(second * (frame + 1) / frames - second * frame / frames)
    call.watch(cord, 1.0 / F64(frames))
  }
}

test "chasing off the last of the gold counts, at a steady 60 frames a second or a steady 10" {
  (pieces, tenths) = each((3, 3), (1, 1))
  var call = Call(), cord = straight_with_a_sliver(0, pieces)
  pass(edit call, edit cord, 2)
  expect cord.winding.reversed_coils() == tenths and call.done == [:kink]
  cord.chase_a_kink()
  pass_a_second(edit call, edit cord, each(60, 10))
  expect cord.winding.reversed_coils() == 0 and call.done == [:kink, :chase]
  expect call.advice(cord) == "Now let it hang."
}

// Anything longer wouldn't spring back.
type Sliver = Int where 1 <= it <= 8
type FramesASecond = Int where 10 <= it <= 240
type Riddance = button | drag | drop_from_glass | slack

test "gold that goes is ticked as chased just when a finger took it off, at any frame rate" (
  pieces: Sliver,
  is_at_phone: Bool,
  frames: FramesASecond,
  how: Riddance,
) {
  from = if is_at_phone { 0 } else { piece_count - pieces }
  var call = Call(), cord = straight_with_a_sliver(from, from + pieces)
  pass(edit call, edit cord, 2)
  kink = cord.winding.spiral.kinks()[0]
  end = if is_at_phone { spot(-20.0, -140.0) } else { cord.receiver() }
  match how {
    :button => cord.chase_a_kink()
    :drag => {
      cord.touch(finger.place_of(cord.rod.path, kink), 5.0)
      cord.move_finger(end)
    }
    :drop_from_glass => {
      cord.take_kink(kink)
      steering.steer_kink(edit cord, kink, spot(900.0, 300.0), end, 60.0)
      cord.lift_finger()
    }
    :slack => cord.carry_to(together)
  }

  for _ in 0..2 { pass_a_second(edit call, edit cord, frames) }
  expect cord.winding.reversed_coils() == 0
  expect call.done.has(:chase) == (how != :slack)
}

test "dangling counts only if there was twist, and it's left to unwind" {
  var call = Call(), cord = Cord()
  cord.let_hang()
  pass(edit call, edit cord, 1)
  cord.carry_to(together)
  twirl(edit cord, -4)
  pass(edit call, edit cord, 2)
  cord.let_hang()
  call.watch(cord, 0.1)
  cord.carry_to(together)
  twirl(edit cord, 4)
  pass(edit call, edit cord, 3)
  expect cord.winding.is_held_at(0) and call.done.is_empty()
}

test "a cord that's let hang as soon as the advice says so counts as dangled" {
  var call = Call { done: [:kink, :chase] }, cord = Cord()
  twirl(edit cord, each(-2, 2))
  pass(edit call, edit cord, 2)
  expect call.advice(cord) == "Now let it hang."
  cord.let_hang()
  pass(edit call, edit cord, 1)
  expect call.advice(cord) == "Watch the receiver spin the twist away."
  pass(edit call, edit cord, 6)
  expect call.done == [:kink, :chase, :dangle]
}

test "a braid to the left isn't a braid to the right" {
  var call = Call(), cord = Cord()
  turns = each(-7, 7)
  cord.carry_to(together)
  twirl(edit cord, turns)
  pass(edit call, edit cord, 6)
  expect call.done.has(:braid) == (turns > 0)
}

test "a straight cord that's been smoothed and can't be twirled left has to be pulled afresh" {
  var call = Call { done: [:kink, :chase, :dangle, :braid] }, cord = Cord()
  twirl(edit cord, -12)
  cord.carry_to(spot(reach, 0.0))
  pass(edit call, edit cord, 6)
  cord.chase_a_kink()
  pass(edit call, edit cord, 5)
  expect cord.winding.spiral.kinks().is_empty() and not cord.winding.can_twirl(:left)
  expect call.advice(cord)
    == "It won’t kink again until it’s had some slack. Bring the ends together."

  for place in [together, spot(reach, 0.0)] {
    cord.carry_to(place)
    pass(edit call, edit cord, 3)
    expect call.advice(cord).starts_with("Pull it straight, and keep twirling left.")
  }

  expect cord.winding.spiral.kinks().size == 2 and cord.winding.can_twirl(:left)
}

test "a cord that's too twisted for its kink to be chased off is left hanging until it has gone" {
  var call = Call { done: [:kink, :chase, :dangle, :braid] }, cord = Cord()
  cord.carry_to(spot(reach, 0.0))
  for turns in [-8, -8] {
    twirl(edit cord, turns)
    pass(edit call, edit cord, 4)
  }

  cord.chase_a_kink()
  pass(edit call, edit cord, 4)
  expect call.advice(cord) == "The cord can’t take any more twist. Let it hang for a while."
  cord.let_hang()
  while not cord.winding.spiral.kinks().is_empty() {
    expect call.advice(cord) == "Watch the receiver spin the twist away."
    pass(edit call, edit cord, 1)
  }
}

test "a cord that's wound round the receiver won't braid, and the advice gets it free" {
  var call = Call { done: [:kink, :chase, :dangle] }, cord = Cord()
  tangles.swing(edit cord, 3)
  cord.carry_to(together)
  twirl(edit cord, 12)
  pass(edit call, edit cord, 6)
  expect cord.winding.tally().braids < 30 and not cord.winding.can_twirl(:right)
  expect call.advice(cord) == "The cord is wound round the receiver. Let it hang to free it."
  cord.let_hang()
  pass(edit call, edit cord, 5)
  expect call.advice(cord) == "Pick the receiver up."
}

test "a cord that's wound round the phone twice can't be pulled straight, and the advice says why" {
  var call = Call { done: [:kink, :chase, :dangle, :braid] }, cord = Cord()
  (laps, is_twice) = each((-3, true), (-2, false), (3, false))
  tangles.lift_over_phone(edit cord, laps)
  cord.carry_to(spot(reach, 0.0))
  pass(edit call, edit cord, 4)
  expect cord.is_nearly_straight() != is_twice
  expect call.advice(cord) == "The cord is wound round the phone. Drag it back, or take a new cord."
}

test "a lone kink can reverse the whole of a hanging cord, and the advice gets it back" {
  set_time_limit(60s)
  var cord = Cord()
  cord.carry_to(spot(reach, 0.0))
  cord.run(720)
  cord.let_hang()

  // One kink goes off the top, and the other is then taken all the way down.
  cord.touch(finger.place_of(cord.rod.path, cord.winding.spiral.kinks()[0]), 5.0)
  cord.move_finger(spot(0.0, -300.0))
  while cord.winding.spiral.kinks().size == 2 { cord.tick() }
  cord.move_finger(spot(0.0, 3000.0))
  cord.run(60 * second)
  expect cord.winding.spiral.reversed_pieces() == 960 and Call().advice(cord).contains("whole cord")

  cord.carry_to(spot(reach, 0.0))
  twirl(edit cord, 7)
  cord.run(1200)
  expect cord.winding.spiral.kinks().size == 1
}
