// Taking back the last move of a kink.
part of cord

pub fn Cord.can_undo(self) -> Bool {
  @memory.before_move is some(before) and @winding.can_restore(before)
}

// The gold is as it was then. So are the twist and braids, unless a hand is holding other turns.
pub spec fn is_taken_back(then: Winding, before: Winding, after: Winding) -> Bool {
  kept_turns = if before.grip == :hanging { 0 } else { before.turned - then.turned }
  after.spiral == then.spiral
    and after.grip == before.grip
    and after.twist + after.braids == then.twist + then.braids + kept_turns
}

// Only the winding goes back. The rod finds its own way from where it is, by safe steps.
pub fn Cord.undo(edit self) {
  claim if old @memory.before_move is some(before) and (old @winding).can_restore(before) {
    is_taken_back(before, old @winding, @winding) and @finger.kink() is none
  } else {
    identical(self, old self)
  }

  claim not @can_undo()
    and identical(@hand_place, old @hand_place)
    and identical(@hand_target, old @hand_target)

  before = @memory.before_move else return
  if not @winding.can_restore(before) { return }
  if @finger.kink() is not none { @finger = :away }
  @winding.restore(before)
  @memory.forget_move()
  @spin = 0.0

  // Otherwise a straight cord could give way at once, and shift the kinks that have just come back.
  @is_smoothed = true
}
