// What counts as a move, and what Undo does to the cord.
import ./cord { Cord, at_ease, reach }
import ./finger
import ./fixtures { second }
import ./geometry { spot }
import ./puzzle { Puzzle }
import ./spiral { Coils, Spiral }
import ./steering
import ./winding { Winding, one_turn }

fn chase(edit cord: Cord) {
  cord.chase_a_kink()
  cord.run(3 * second)
}

fn undo(edit cord: Cord) {
  expect cord.can_undo()
  cord.undo()
  cord.run(5 * second)
  expect not cord.can_undo()
}

fn is_wound_as(cord: Cord, puzzle: Puzzle) -> Bool {
  opening = puzzle.cord().winding
  cord.winding.spiral == opening.spiral and cord.winding.strain() == opening.strain()
}

test "kinks that come by themselves aren't a move, and nor is pulling the cord about" {
  var cord = Cord()
  cord.carry_to(spot(reach, 0.0))
  cord.run(3 * second)
  cord.touch(cord.rod.path.place(9).xy(), 5.0)
  cord.move_finger(spot(100.0, 200.0))
  cord.twirl(:left)
  cord.run(second)
  expect cord.winding.spiral.kinks().size == 2 and not cord.can_undo()
}

test "a chase that's stalled from the start isn't a move, until hanging lets it go on" {
  var cord = Puzzle.too_tight.cord()
  for _ in 0..2 { chase(edit cord) }
  var hung = copy cord
  undo(edit cord)
  expect is_wound_as(cord, :too_tight)

  hung.let_hang()
  hung.run(3 * second)
  hung.undo()
  expect hung.winding.reversed_coils() == 60 and hung.winding.strain() == -12 * one_turn
}

test "a kink that's dropped on the phone goes off in the same move" {
  var cord = Puzzle.hidden_braid.cord()
  kink = cord.winding.spiral.kinks()[0]
  cord.take_kink(kink)
  steering.steer_kink(edit cord, kink, spot(900.0, 300.0), spot(0.0, -140.0), 60.0)
  cord.run(20)
  cord.lift_finger()
  cord.run(each(20, 3 * second))
  undo(edit cord)
  expect is_wound_as(cord, :hidden_braid)
}

test "kinks that come back to a straight cord stay as they were, however it's twisted" {
  var cord =
    Cord.wound(Winding.holding(each(-12, 0), Spiral.reversed_at([Coils { first: 9, last: 11 }])))
  before = copy cord.winding
  chase(edit cord)
  cord.carry_to(spot(reach, 0.0))
  cord.run(3 * second)
  undo(edit cord)
  expect cord.is_nearly_straight() and cord.winding.spiral == before.spiral
  expect cord.winding.strain() == before.strain()
}

test "twirls since the move stay in the cord, and Undo waits while they'd make over twelve" {
  var cord = Puzzle.hidden_braid.cord()
  chase(edit cord)
  for _ in 0..13 { cord.twirl(:right) }
  expect not cord.can_undo()
  cord.twirl(:left)
  undo(edit cord)
  expect cord.winding.is_held_at(6) and cord.winding.strain() == 12 * one_turn
  expect cord.winding.spiral.kinks() == [456, 492]
}

test "a cord that had over twelve turns before the move can have them back" {
  var cord = Cord.wound(Winding.holding(0, Spiral.reversed_at([Coils { first: 1, last: 7 }])))
  chase(edit cord)
  undo(edit cord)
  expect cord.winding.strain() == 14 * one_turn
}

test "twist that has been spun away comes back only to a receiver that's hanging" {
  var cord = Puzzle.too_tight.cord()
  chase(edit cord)
  cord.let_hang()
  cord.run(20 * second)
  cord.carry_to(at_ease)
  cord.run(2 * second)
  held = copy cord
  cord.undo()
  expect cord == held and cord.winding.is_as_new() and not cord.can_undo()

  cord.let_hang()
  undo(edit cord)
  expect not cord.is_held() and cord.winding.spiral.kinks() == [144]
  expect cord.winding.tally().total == -240
}

test "Undo leaves a finger that's dragging the cord" {
  var cord = Puzzle.hidden_braid.cord()
  chase(edit cord)
  cord.touch(finger.place_of(cord.rod.path, 120), 5.0)
  undo(edit cord)
  expect is_wound_as(cord, :hidden_braid) and cord.finger is :dragging_cord(_, _)
}
