// Swapping the cord for another: a new one, a puzzle's, or the call's that was set aside.
part of play

// A puzzle has to be solved with its own cord, and a new one would meet some goals at once. The
// call goes on, and so the camera and any part of a scroll are kept.
pub fn new_cord() {
  claim if old @attempt is none { @cord.winding.is_held_at(0) } else { identical(@cord, old @cord) }
  claim if old @attempt is none { @cord.remembers_nothing() }

  if @attempt is not none { return }
  end_drags()
  @cord = Cord()
  @call.forget_cord()
}

pub fn start(puzzle: Puzzle) {
  claim @cord.winding.is_held_at(puzzle.turns) and @attempt == Attempt(puzzle)
  claim is_within_limits(@attempt, @cord.winding)
  claim last Puzzle.cord(puzzle) returned fresh and identical(@cord, fresh)
  claim @cord.remembers_nothing()
  claim @receiver_drag is none and @finger_drag is none and @wheel.travel == 0.0

  // The call is kept as it is, however many puzzles follow.
  claim identical(@call, old @call)
  claim if old @attempt is none {
    @set_aside is some(kept)
      and kept.winding == old @cord.winding
      and identical(kept.rod, old @cord.rod)
      and kept.memory.before_move == old @cord.memory.before_move
  } else {
    identical(@set_aside, old @set_aside)
  }

  end_drags()
  if @attempt is none { @set_aside = @cord }
  @attempt = Attempt(puzzle)
  change_scene(puzzle.cord())
}

pub fn leave_puzzle() {
  claim @attempt is none and identical(@call, old @call)
  claim if old @attempt is none {
    identical(@cord, old @cord)
  } else {
    @receiver_drag is none
      and @finger_drag is none
      and @wheel.travel == 0.0
      and if old @set_aside is some(kept) { identical(@cord, kept) }
  }

  if @attempt is none { return }
  end_drags()
  @attempt = none
  change_scene(@set_aside.take() else played_with())
}

// No drag outlasts its cord. They end first, so that a cord isn't set aside with a pointer on it.
fn end_drags() {
  end_receiver_drag()
  end_finger_drag()
}

fn change_scene(take cord: Cord) {
  @cord = cord
  @camera = Camera(@cord, @camera.stage)
  @wheel = Wheel()
}
