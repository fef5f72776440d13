import random

import ./cord { at_ease, together }
import ./finger
import ./fixtures { second }
import ./geometry { spot }
import ./spiral { Coils, Spiral }
import ./steering

// This meets the goal of Twins from the start.
fn four_kinks() -> Cord { Puzzle.office_phone.cord() }

test "a goal has to hold for a whole second, and then the timer stops" {
  var attempt = Attempt(:twins), cord = four_kinks()
  attempt.run(edit cord, second)
  expect not attempt.is_solved()
  attempt.run(edit cord, 1)
  expect attempt.is_solved() and attempt.seconds() == 1

  cord.chase_a_kink()
  attempt.run(edit cord, 5 * second)
  expect cord.winding.spiral.kinks().size == 2
  expect attempt.is_solved() and attempt.seconds() == 1
}

test "the timer counts whole seconds, rounded down" {
  var attempt = Attempt(:twins), cord = Puzzle.twins.cord()
  attempt.run(edit cord, 3 * second - 1)
  expect attempt.seconds() == 2
  attempt.run(edit cord, 1)
  expect attempt.seconds() == 3
}

type Break = drop | twirl | touch

test "a drop, a twirl or a finger on a kink starts the second again, however brief it is" {
  var attempt = Attempt(:twins), cord = four_kinks()
  attempt.run(edit cord, second - 10)
  cause = each(Break.drop, :twirl, :touch)
  match cause {
    :drop => cord.let_hang()
    :twirl => cord.twirl(:left)
    :touch => cord.take_kink(cord.winding.spiral.kinks()[0])
  }

  if each(true, false) { attempt.notice(cord) } else { attempt.run(edit cord, 1) }
  match cause {
    :drop => cord.carry_to(at_ease)
    :twirl => cord.twirl(:right)
    :touch => cord.lift_finger()
  }

  attempt.run(edit cord, second)
  expect not attempt.is_solved()
  attempt.run(edit cord, second)
  expect attempt.is_solved()
}

test "carrying the receiver, or dragging the cord, doesn't break the second" {
  var attempt = Attempt(:twins), cord = four_kinks()
  cord.carry_to(together)
  cord.touch(cord.rod.path.place(9).xy(), 5.0)
  attempt.run(edit cord, second + 1)
  expect cord.finger is :dragging_cord(_, _) and attempt.is_solved()
}

test "a twirl either way spends one, and one that the cord refuses costs nothing" {
  var attempt = Attempt(:office_phone)
  strained = Winding.holding(12, Spiral())
  expect not attempt.spend_twirl(strained, :right) and attempt.twirls_left == 4
  for handedness in [Handedness.left, :right, :right, :left] {
    expect attempt.spend_twirl(Winding(), handedness)
  }

  expect attempt.twirls_left == 0
  expect not attempt.spend_twirl(Winding(), :left) and attempt.twirls_left == 0
}

test "a cord that's being watched moves just as any other does" {
  var attempt = Attempt(:from_nothing), watched = Puzzle.from_nothing.cord(), other = copy watched
  attempt.run(edit watched, 2 * second)
  other.run(2 * second)
  expect watched == other
}

// Returns whether a pointer is down afterward.
fn fidget(edit cord: Cord, edit dice: random.Rng, is_down: Bool) -> Bool {
  kinks = cord.winding.spiral.kinks()
  match dice.below(10) {
    0..=2 if not kinks.is_empty() => {
      kink = kinks[dice.below(kinks.size)]
      tip = [spot(0.0, -140.0), cord.receiver(), finger.place_of(cord.rod.path, 480)][dice.below(3)]
      cord.take_kink(kink)
      steering.steer_kink(edit cord, kink, spot(900.0, 600.0), tip, 60.0)
      return true
    }
    3 | 4 => {
      cord.chase_a_kink()
      return false
    }
    5 => cord.twirl(if dice.below(2) == 0 { :left } else { :right })
    6 => if cord.is_held() { cord.let_hang() } else { cord.carry_to(at_ease) }
    _ if is_down => {
      cord.lift_finger()
      return false
    }
    else => cord.carry_to(at_ease)
  }

  is_down
}

// The model watches from outside. It knows when its pointer is down, and sees if a kink shifts.
test "in any play, a goal is solved a second after the player lets go and the kinks stop" {
  set_time_limit(120s)
  var dice = random.new(each(0..4)), solved_under_a_finger = 0
  for puzzle in [Puzzle.twins, :gold_tips, :twins, :gold_tips] {
    // There's too much gold at either end to be chased off a held cord.
    gold = [(1, 9), (30, 31), (50, 51), (72, 80)].map(((first, last)) => Coils { first, last })
    var cord = Cord.wound(Winding.holding(-44, Spiral.reversed_at(gold)))
    var attempt = Attempt(puzzle), is_down = false, calm_ticks = 0
    for _ in 0..12 {
      is_down = fidget(edit cord, edit dice, is_down)
      attempt.notice(cord)
      for _ in 0..=dice.below(3 * second) {
        (has_kink, spiral) = (cord.finger.kink() is not none, copy cord.winding.spiral)
        attempt.run(edit cord, 1)
        is_calm = cord.is_held()
          and cord.winding.lag() == 0
          and not (has_kink and (is_down or cord.winding.spiral != spiral))
          and puzzle.is_met_by(cord.winding)
        calm_ticks = if is_calm { calm_ticks + 1 } else { 0 }
        expect if attempt.is_solved() { calm_ticks >= second } else { calm_ticks <= second }
        if attempt.is_solved() {
          if has_kink { solved_under_a_finger += 1 }
          attempt = Attempt(puzzle)
          calm_ticks = 0
        }
      }
    }
  }

  expect solved_under_a_finger > 0
}
