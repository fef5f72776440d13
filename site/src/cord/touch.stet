// Putting the finger on the cord, and taking it off. Only a tick has it shift a kink.
part of cord

// The finger that would come down here, where it can take what's within reach.
pub fn Cord.finger_at(self, tip: Spot, reach_of_tip: F64) -> Finger {
  finger.touching(@rod.path, @winding, tip, reach_of_tip)
}

pub fn Cord.touch(edit self, tip: Spot, reach_of_tip: F64) {
  @put_finger(@finger_at(tip, reach_of_tip))
}

// A finger comes down afresh.
fn Cord.put_finger(edit self, fresh: Finger) {
  proved require if fresh.kink() is some(kink) { @winding.spiral.changes_handedness_at(kink) }
  claim identical(self, Cord { ..old self, finger: fresh, memory: @memory })
  claim if fresh.kink() is not none { @memory.before_touch == @winding }

  @finger = fresh
  @memory.note_touch(@winding, fresh.kink() is not none)
}

pub fn Cord.move_finger(edit self, tip: Spot) { @finger.move_to(tip) }

// Takes a kink from afar, as by its ring in the magnifying glass. It stays put until it's steered.
pub fn Cord.take_kink(edit self, kink: Int) {
  proved require @winding.spiral.changes_handedness_at(kink)
  claim @finger.kink() == kink

  @put_finger(:dragging_kink(kink, :beside(kink, spot(0.0, 0.0))))
}

pub fn Cord.aim_finger(edit self, aim: Aim) {
  if @finger is :dragging_kink(kink, _) { @finger = :dragging_kink(kink, aim) }
}

// A kink that's dropped on the phone or the receiver goes the rest of the way by itself.
pub fn Cord.lift_finger(edit self) {
  @finger = if @finger is :dragging_kink(kink, :off(way)) { :chasing(kink, way) } else { :away }
}

pub fn Cord.chase_a_kink(edit self) { @put_finger(finger.chasing(@winding)) }

pub fn Cord.just_had_finger_on_kink(self) -> Bool {
  @finger_on_kink_at is some(then) and @ticks - then < ticks_per_second
}
