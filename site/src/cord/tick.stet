// How the cord moves, a tick at a time.
part of cord

// The spiral opens up at a kink, by this much.
const kink_opening = 13.0

// Left to itself, the spiral changes by only one piece in this long, so that the eye can follow.
const ticks_per_settling = 5

const hand_speed = 1900.0

// These are in turns and seconds.
const twirl_speed = 3.5
const top_spin = 4.0
const receiver_inertia = 560_000.0
const spin_drag = 1.1

fn from_turns(turns: F64) -> Int { (turns * F64(one_turn)).round().to_int_clamped() }

pub fn Cord.tick(edit self) {
  claim @winding.grip == old @winding.grip

  // The cord never passes through itself.
  claim is_safe_step(old @rod.path, @rod.path)

  // A move begins to count just when a finger first shifts its kink.
  claim if old @finger.kink() is not none
      and @winding.spiral != old @winding.spiral
      and old @memory.before_touch is some(before) {
    @memory.before_move == before and @memory.before_touch is none
  } else {
    @memory.before_move == old @memory.before_move
      and @memory.before_touch == old @memory.before_touch
  }

  // With the receiver at rest, a finger that's going by itself shifts its kink unless it's stalled.
  claim if old @finger is :chasing(_, _) and old @is_held() and old @winding.lag() == 0 {
    (@winding.spiral == old @winding.spiral) == (old @finger).is_stalled(old @winding)
  }

  @ticks += 1
  torque = elastic.torque(in_turns(@winding.twist))
  @move_hand()
  @turn_receiver(torque)

  // While a finger is on a kink, nothing else moves one.
  if @finger.kink() is not none {
    @push_kink()
  } else if @ticks % ticks_per_settling == 0 {
    @settle_spiral()
  }

  @rod.tick(@load(torque))
  @winding.braid_to(from_turns(elastic.braids(@rod.path.places(), in_turns(@winding.braids))))
}

fn Cord.move_hand(edit self) {
  step = limited(Vector.of(@hand_target - @hand_place, 0.0) * 22.0, hand_speed) * tick_seconds
  next = @hand_place + step.xy()

  // A hand that has just picked the receiver up may still be somewhere that it couldn't have gone.
  @hand_place = next + limited(Vector.of(allowed(next) - next, 0.0), hand_speed * tick_seconds).xy()
}

fn Cord.turn_receiver(edit self, torque: F64) {
  if @is_held() {
    lag = in_turns(@winding.lag())
    speed = (lag.abs() * 9.0).clamp(0.4, twirl_speed)
    @winding.spin(from_turns(speed.copysign(lag) * tick_seconds))
  } else {
    @spin -= (torque / receiver_inertia + @spin * spin_drag) * tick_seconds
    @spin = @spin.clamp(-top_spin, top_spin)
    @winding.spin(from_turns(@spin * tick_seconds))
  }
}

fn Cord.push_kink(edit self) {
  @finger.tick(@rod.path, edit @winding)
  @memory.note_push(@winding)
  @finger_on_kink_at = @ticks
  @is_smoothed = true
}

// Coils spring back on a slack cord, and give way on one that's nearly straight.
fn Cord.settle_spiral(edit self) {
  proved require @finger.kink() is none

  if not @is_nearly_straight() {
    @weak_spot = kinking.next_weak_spot(@weak_spot)
    @is_smoothed = false
    kinking.spring_back(edit @winding)
  } else if not @is_smoothed {
    kinking.give_way(edit @winding, @weak_spot)
  }
}

fn Cord.load(self, torque: F64) -> Load {
  Load {
    torque,
    hand: if @is_held() { Vector.of(@hand_place, 0.0) } else { none },
    finger: if @finger is :dragging_cord(node, tip) { (node, Vector.of(tip, 0.0)) } else { none },
    openings: @openings(),
  }
}

fn Cord.openings(self) -> List<F64> {
  kinkiness = @winding.spiral.kinkiness()
  List.filled_by(
    coil_count,
    coil => kink_opening * kinkiness[coil * pieces_per_coil + pieces_per_coil / 2],
  )
}

// The path is where the latest tick left it, or where it began if there hasn't been one.
pub spec fn is_as_ticked(now: Path, began: Path) -> Bool {
  if Cord.tick called {
    last Cord.tick(end) returned _ and now == end.rod.path
  } else {
    now == began
  }
}

pub fn Cord.run(edit self, ticks: Int) {
  claim @winding.grip == old @winding.grip

  // Each tick starts where the last one ended, so the cord gets to the end by safe steps alone.
  claim Cord.tick.calls.size == max(ticks, 0)
  claim before Cord.tick(start) { is_as_ticked(start.rod.path, old @rod.path) }
  claim is_as_ticked(@rod.path, old @rod.path)

  for _ in 0..ticks {
    invariant is_as_ticked(@rod.path, old @rod.path)

    @tick()
  }
}
