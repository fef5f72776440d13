import ./cord { at_ease, together }
import ./spiral { Coils, Spiral }

const second = 240

// This meets the goal of Twins from the start.
fn four_kinks() -> Cord { Puzzle.office_phone.cord() }

test "a goal has to hold for a whole second, and then the timer stops" {
  var attempt = Attempt(:twins), cord = four_kinks()
  attempt.run(edit cord, second)
  expect not attempt.is_solved()
  attempt.run(edit cord, 1)
  expect attempt.is_solved() and attempt.seconds() == 1

  cord.shoo_a_kink()
  attempt.run(edit cord, 5 * second)
  expect cord.winding.spiral.kinks().size == 2
  expect attempt.is_solved() and attempt.seconds() == 1
}

test "the timer counts whole seconds, rounded down" {
  var attempt = Attempt(:twins), cord = Puzzle.twins.cord()
  attempt.run(edit cord, 3 * second - 1)
  expect attempt.seconds() == 2
  attempt.run(edit cord, 1)
  expect attempt.seconds() == 3
}

type Break = drop | twirl | touch

test "a drop, a twirl or a finger on a kink starts the second again, however brief it is" {
  var attempt = Attempt(:twins), cord = four_kinks()
  attempt.run(edit cord, second - 10)
  cause = each(Break.drop, :twirl, :touch)
  match cause {
    :drop => cord.let_go()
    :twirl => cord.twirl(:left)
    :touch => cord.take_kink(cord.winding.spiral.kinks()[0])
  }

  if each(true, false) { attempt.notice(cord) } else { attempt.run(edit cord, 1) }
  match cause {
    :drop => cord.carry_to(at_ease)
    :twirl => cord.twirl(:right)
    :touch => cord.lift_finger()
  }

  attempt.run(edit cord, second)
  expect not attempt.is_solved()
  attempt.run(edit cord, second)
  expect attempt.is_solved()
}

test "carrying the receiver, or hooking the cord, doesn't break the second" {
  var attempt = Attempt(:twins), cord = four_kinks()
  cord.carry_to(together)
  cord.touch(cord.rod.path.place(9).xy(), 5.0)
  attempt.run(edit cord, second + 1)
  expect cord.finger is :hooking(_, _) and attempt.is_solved()
}

test "a twirl either way spends one, and one that the cord refuses costs nothing" {
  var attempt = Attempt(:office_phone)
  strained = Winding.holding(12, Spiral())
  expect attempt.spend_twirl(strained, :right) and attempt.twirls_left == 4
  for hand in [Hand.left, :right, :right, :left] { expect attempt.spend_twirl(Winding(), hand) }
  expect attempt.twirls_left == 0
  expect not attempt.spend_twirl(Winding(), :left) and attempt.twirls_left == 0
}

test "a cord that's being watched moves just as any other does" {
  var attempt = Attempt(:from_nothing), watched = Puzzle.from_nothing.cord(), other = copy watched
  attempt.run(edit watched, 2 * second)
  other.run(2 * second)
  expect watched == other
}
