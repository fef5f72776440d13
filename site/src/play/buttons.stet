// The other buttons and keys. One that needs the receiver or the finger ends the drag that has it,
// and leaves the other drag alone.
part of play

pub fn bring_together() {
  claim keeps_turns(old @cord.winding, @cord.winding)

  send_hand(together)
}

// The pull is toward the far corner of the stage, where there's the most room.
pub fn pull_straight() {
  claim keeps_turns(old @cord.winding, @cord.winding)

  send_hand(spot(@camera.stage.x, 0.6 * @camera.stage.y).normalize_or_zero() * reach)
}

pub fn nudge(step: Spot) {
  claim keeps_turns(old @cord.winding, @cord.winding)

  send_hand((if @is_held { @cord.hand_target } else { @cord.receiver() }) + step)
}

fn send_hand(place: Spot) {
  end_receiver_drag()
  change_cord((edit cord) => cord.carry_to(place))
}

pub fn hang_or_pick_up() {
  claim if allows_hanging(old @attempt) {
    @cord.is_held() != old @cord.is_held() and @cord.winding.turned == old @cord.winding.turned
  } else {
    identical(@cord, old @cord)
  }

  claim if is_within_limits(old @attempt, old @cord.winding) {
    is_within_limits(@attempt, @cord.winding)
  }

  if not allows_hanging(@attempt) { return }
  end_receiver_drag()
  change_cord((edit cord) => if cord.is_held() { cord.let_hang() } else { cord.carry_to(at_ease) })
}

pub fn chase_a_kink() {
  claim keeps_turns(old @cord.winding, @cord.winding)

  end_finger_drag()
  change_cord((edit cord) => cord.chase_a_kink())
}

pub fn undo() {
  claim keeps_turns(old @cord.winding, @cord.winding)
  claim if old @cord.memory.before_move is some(before)
      and (old @cord.winding).can_restore(before) {
    is_taken_back(before, old @cord.winding, @cord.winding) and not @cord.can_undo()
  } else {
    identical(@cord, old @cord) and identical(@finger_drag, old @finger_drag)
  }

  // It's free, and leaves the hand and the call's waiting cord alone.
  claim @attempt?.twirls_left == old @attempt?.twirls_left
    and @attempt?.ticks == old @attempt?.ticks
  claim @attempt?.solved_at == old @attempt?.solved_at
  claim @call.done == old @call.done and identical(@call.seconds, old @call.seconds)
  claim if old @attempt is not none { identical(@call, old @call) }
  claim identical(@receiver_drag, old @receiver_drag) and identical(@set_aside, old @set_aside)

  if not @cord.can_undo() { return }

  // A pointer that's only pulling the cord about isn't making a move, and can go on.
  if @cord.finger is not :dragging_cord(_, _) { end_finger_drag() }
  change_cord((edit cord) => cord.undo())
  if @attempt is none { @call.forget_strain() }
}
