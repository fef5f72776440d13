// Twirling, by a button, a key or the wheel.
part of play

var wheel = Wheel()

pub fn twirl(handedness: Handedness) {
  claim if allows_twirls(old @attempt) {
    is_twirled(old @cord.winding, @cord.winding, handedness)
  } else {
    identical(@cord, old @cord)
  }

  claim if is_within_limits(old @attempt, old @cord.winding) {
    is_within_limits(@attempt, @cord.winding)
  }

  // Whatever it's refused for, a twirl that doesn't move the hand leaves the whole cord alone.
  claim if @cord.winding.grip == old @cord.winding.grip { identical(@cord, old @cord) }

  // In a puzzle, a twirl costs one just when it moves the hand.
  claim if old @attempt is some(before) {
    cost = if @cord.winding.grip == old @cord.winding.grip { 0 } else { 1 }
    @attempt is some(after) and after.twirls_left == before.twirls_left - cost
  }

  if edit @attempt is some(attempt) and not attempt.spend_twirl(@cord.winding, handedness) {
    return
  }

  change_cord((edit cord) => cord.twirl(handedness))
}

// Twirls aren't saved up, so that the receiver stops soon after the wheel does.
pub fn turn_wheel(travel: F64) {
  claim keeps_turns(old @cord.winding, @cord.winding)
    or any handedness: Handedness { is_twirled(old @cord.winding, @cord.winding, handedness) }
  claim if @cord.winding.grip == old @cord.winding.grip { identical(@cord, old @cord) }

  // Whatever came before it, a whole notch twirls a receiver that's at rest, and its own way.
  claim if travel.abs() >= notch and old @cord.winding.lag() == 0 and allows_twirls(old @attempt) {
    is_twirled(old @cord.winding, @cord.winding, if travel > 0.0 { :right } else { :left })
  }

  handedness = @wheel.turn(travel) else return
  if @cord.winding.lag().abs() < 2 * one_turn { twirl(handedness) }
}
