// The whole cord, a tick at a time: the rod that moves, and the ledger of its turns.
import math { tau }

import ./bodies { Body, phone, plug_to_handle }
import ./elastic { coil_pitch }
import ./finger { Aim, Finger }
import ./geometry { Spot, Vector, limited, spot, vector }
import ./kinking
import ./memory { Memory }
import ./path { Path, is_safe_step }
import ./rod { Load, Rod, tick_seconds, ticks_per_second }
import ./spiral { Handedness, Piece, coil_count, piece_count, pieces_per_coil }
import ./winding { Winding, one_turn }

const rest_length = coil_pitch * F64(coil_count)

// How far from the socket a hand can take the receiver.
pub const reach = 2.3 * rest_length + plug_to_handle

pub const at_ease = spot(480.0, -120.0)
pub const together = spot(165.0, -112.0)

// Past this extension the cord is nearly straight, and can kink.
const nearly_straight = 2.0

// The spiral opens up at a kink, by this much.
const kink_opening = 13.0

// Left to itself, the spiral changes by only one piece in this long, so that the eye can follow.
const ticks_per_settling = 5

const hand_speed = 1900.0

// These are in turns and seconds.
const twirl_speed = 3.5
const top_spin = 4.0
const receiver_inertia = 560_000.0
const spin_drag = 1.1

pub type Cord {
  pub readonly rod: Rod,
  pub readonly winding: Winding,
  // Where the hand that holds the receiver is, and where it's going.
  pub readonly hand_place: Spot = at_ease,
  pub readonly hand_target: Spot = at_ease,
  // How fast a hanging receiver is spinning, in turns a second.
  pub readonly spin: F64 = 0.0,
  pub readonly finger: Finger = :away,
  // Where the spiral will give way. It wanders while the cord is slack, so each pull differs.
  weak_spot: Piece = piece_count / 2,
  // The kinks are as a finger or Undo left them. The cord won't give way again until it's twirled,
  // or pulled afresh.
  pub readonly is_smoothed: Bool = false,
  ticks: Int = 0,
  // The last tick that had a finger on a kink. One can come and go between two frames.
  finger_on_kink_at: Int? = none,
  pub readonly memory: Memory = Memory(),
}
  // While both ends are held, the turns in the cord stay fixed, however it coils.
  claim every method except [twirl, let_go] { keeps_turns(old @winding, @winding) }
  // A finger that's on a kink is on a real one, and so is the magnifying glass that follows it.
  claim if @finger.kink() is some(kink) { @winding.spiral.changes_handedness_at(kink) }
  // Only the passing of time moves the cord.
  claim every method except [tick, run] { @rod.path == old @rod.path }
  // What a cord remembers is only ever its own winding, and only passing time makes that a move.
  claim every method {
    @memory.before_touch is none
      or @memory.before_touch == old @memory.before_touch
      or @memory.before_touch == old @winding
  }
  claim every method except [tick, run, push_kink, undo] {
    @memory.before_move == old @memory.before_move
  }
  // Until a finger has shifted its kink, the gold is as that finger found it.
  claim if @finger.kink() is not none and @memory.before_touch is some(before) {
    before.spiral == @winding.spiral
  }

pub spec fn Cord.remembers_nothing(self) -> Bool {
  @memory.before_move is none and @memory.before_touch is none
}

// If the hand was holding the receiver at some number of turns, it still is. A receiver that had
// come to rest there hasn't turned, and one that was still catching up is no further off.
pub spec fn keeps_turns(before: Winding, after: Winding) -> Bool {
  if before.grip is :held(turns) {
    after.grip == :held(turns)
      and min(before.turned, turns * one_turn) <= after.turned
      and after.turned <= max(before.turned, turns * one_turn)
      and (not before.is_held_at(turns) or after.is_held_at(turns))
  } else {
    true
  }
}

// The hand has gone round by just one turn this way, or not at all if the cord couldn't take it.
pub spec fn is_twirled(before: Winding, after: Winding, handedness: Handedness) -> Bool {
  if before.can_twirl(handedness) and before.grip is :held(turns) {
    after.grip is :held(now)
      and now == turns + (if handedness == :right { 1 } else { -1 })
      and after.turned == before.turned
  } else {
    identical(after, before)
  }
}

pub fn Cord.new() -> Cord {
  claim result.winding.is_held_at(0) and result.remembers_nothing()

  Cord { rod: Rod(), winding: Winding() }
}

// A cord that lies as a new one does, and is wound like this.
pub fn Cord.wound(take winding: Winding) -> Cord {
  claim result.winding == winding and result.finger == :away and result.remembers_nothing()

  Cord { ..Cord(), winding }
}

pub fn in_turns(amount: Int) -> F64 { F64(amount) / F64(one_turn) }
fn from_turns(turns: F64) -> Int { (turns * F64(one_turn)).round().to_int_clamped() }

pub fn Cord.is_held(self) -> Bool { @winding.grip != :hanging }

// Where the middle of the receiver is.
pub fn Cord.receiver(self) -> Spot { @rod.path.place(rod.handle).xy() }

pub fn Cord.earpiece(self) -> Spot { @rod.path.place(rod.plug).xy().mix(@receiver(), 1.66) }

pub fn Cord.receiver_body(self) -> Body {
  bodies.receiver(@rod.path.place(rod.plug), @rod.path.place(rod.handle))
}

pub fn Cord.tilt(self) -> F64 {
  rod.tilt(@rod.path.place(rod.plug), @rod.path.place(rod.handle))
}

// The distance between the cord's ends, where 1 is its length at rest.
pub fn Cord.extension(self) -> F64 { @rod.path.place(rod.plug).length() / rest_length }

pub fn Cord.is_nearly_straight(self) -> Bool { @extension() >= nearly_straight }

pub fn Cord.is_wound_round_phone(self) -> Bool { @goes_round(phone.from.mix(phone.to, 0.5).xy()) }
pub fn Cord.is_wound_round_receiver(self) -> Bool { @goes_round(@receiver()) }

// As seen from the front. A free cord may go halfway round, to get to a plug on the far side.
fn Cord.goes_round(self, center: Spot) -> Bool {
  spokes = @rod.path.places()[rod.socket..=rod.plug].map(place => place.xy() - center)
  var angle = 0.0
  for i in 1..spokes.size {
    angle += spokes[i - 1].cross(spokes[i]).atan2(spokes[i - 1].dot(spokes[i]))
  }

  angle.abs() > 0.6 * tau
}

// The hand stays in reach of the socket, and below the phone or to the right of it.
fn allowed(wanted: Spot) -> Spot {
  (beside, below) = (together.x, 260.0)
  var place = spot(max(wanted.x, -200.0), max(wanted.y, -300.0))
  if place.x < beside and place.y < below {
    if beside - place.x < below - place.y { place.x = beside } else { place.y = below }
  }

  limited(Vector.of(place, 0.0), reach).xy()
}

// Sends the hand somewhere. If the receiver is hanging, the hand picks it up first.
pub fn Cord.carry_to(edit self, place: Spot) {
  claim @is_held() and @winding.turned == old @winding.turned
  claim if not old @is_held() and @winding.grip is :held(turns) {
    (turns * one_turn - @winding.turned).abs() <= one_turn / 2
  }

  if not @is_held() {
    @winding.pick_up()
    @hand_place = @receiver()
    @spin = 0.0
  }

  @hand_target = allowed(place)
}

pub fn Cord.twirl(edit self, handedness: Handedness) {
  claim is_twirled(old @winding, @winding, handedness)

  // One that's refused leaves no trace, and so can't change what the cord does later.
  claim if @winding.grip == old @winding.grip { identical(self, old self) }

  if not @winding.can_twirl(handedness) { return }
  @winding.twirl(handedness)
  @is_smoothed = false
}

pub fn Cord.let_go(edit self) {
  claim not @is_held() and @winding.turned == old @winding.turned

  @winding.let_go()
}

// The finger that would come down here, where it can take what's within reach.
pub fn Cord.finger_at(self, tip: Spot, reach_of_tip: F64) -> Finger {
  finger.touching(@rod.path, @winding, tip, reach_of_tip)
}

pub fn Cord.touch(edit self, tip: Spot, reach_of_tip: F64) {
  @put_finger(@finger_at(tip, reach_of_tip))
}

// A finger comes down afresh.
fn Cord.put_finger(edit self, fresh: Finger) {
  proved require if fresh.kink() is some(kink) { @winding.spiral.changes_handedness_at(kink) }
  claim identical(self, Cord { ..old self, finger: fresh, memory: @memory })
  claim if fresh.kink() is not none { @memory.before_touch == @winding }

  @finger = fresh
  @memory.note_touch(@winding, fresh.kink() is not none)
}

pub fn Cord.move_finger(edit self, tip: Spot) { @finger.move_to(tip) }

// Takes a kink from afar, as by its ring in the magnifying glass. It stays put until it's steered.
pub fn Cord.take_kink(edit self, kink: Int) {
  proved require @winding.spiral.changes_handedness_at(kink)
  claim @finger.kink() == kink

  @put_finger(:dragging_kink(kink, :beside(kink, spot(0.0, 0.0))))
}

pub fn Cord.aim_finger(edit self, aim: Aim) {
  if @finger is :dragging_kink(kink, _) { @finger = :dragging_kink(kink, aim) }
}

// A kink that's dropped on the phone or the receiver goes the rest of the way by itself.
pub fn Cord.lift_finger(edit self) {
  @finger = if @finger is :dragging_kink(kink, :off(way)) { :chasing(kink, way) } else { :away }
}

pub fn Cord.chase_a_kink(edit self) { @put_finger(finger.chasing(@winding)) }

pub fn Cord.just_had_finger_on_kink(self) -> Bool {
  @finger_on_kink_at is some(then) and @ticks - then < ticks_per_second
}

pub fn Cord.can_undo(self) -> Bool {
  @memory.before_move is some(before) and @winding.can_restore(before)
}

// The gold is as it was then. So are the twist and braids, unless a hand is holding other turns.
pub spec fn is_taken_back(then: Winding, before: Winding, after: Winding) -> Bool {
  kept_turns = if before.grip == :hanging { 0 } else { before.turned - then.turned }
  after.spiral == then.spiral
    and after.grip == before.grip
    and after.twist + after.braids == then.twist + then.braids + kept_turns
}

// Only the winding goes back. The rod finds its own way from where it is, by safe steps.
pub fn Cord.undo(edit self) {
  claim if old @memory.before_move is some(before) and (old @winding).can_restore(before) {
    is_taken_back(before, old @winding, @winding) and @finger.kink() is none
  } else {
    identical(self, old self)
  }

  claim not @can_undo()
    and identical(@hand_place, old @hand_place)
    and identical(@hand_target, old @hand_target)

  before = @memory.before_move else return
  if not @winding.can_restore(before) { return }
  if @finger.kink() is not none { @finger = :away }
  @winding.restore(before)
  @memory.forget_move()
  @spin = 0.0

  // Otherwise a straight cord could give way at once, and shift the kinks that have just come back.
  @is_smoothed = true
}

pub fn Cord.tick(edit self) {
  claim @winding.grip == old @winding.grip

  // The cord never passes through itself.
  claim is_safe_step(old @rod.path, @rod.path)

  // A move begins to count just when a finger first shifts its kink.
  claim if old @finger.kink() is not none
      and @winding.spiral != old @winding.spiral
      and old @memory.before_touch is some(before) {
    @memory.before_move == before and @memory.before_touch is none
  } else {
    @memory.before_move == old @memory.before_move
      and @memory.before_touch == old @memory.before_touch
  }

  // With the receiver at rest, a finger that's going by itself shifts its kink unless it's stalled.
  claim if old @finger is :chasing(_, _) and old @is_held() and old @winding.lag() == 0 {
    (@winding.spiral == old @winding.spiral) == (old @finger).is_stalled(old @winding)
  }

  @ticks += 1
  torque = elastic.torque(in_turns(@winding.twist))
  @move_hand()
  @turn_receiver(torque)

  // While a finger is on a kink, nothing else moves one.
  if @finger.kink() is not none {
    @push_kink()
  } else if @ticks % ticks_per_settling == 0 {
    @settle_spiral()
  }

  @rod.tick(@load(torque))
  @winding.braid_to(from_turns(elastic.braids(@rod.path.places(), in_turns(@winding.braids))))
}

fn Cord.move_hand(edit self) {
  step = limited(Vector.of(@hand_target - @hand_place, 0.0) * 22.0, hand_speed) * tick_seconds
  next = @hand_place + step.xy()

  // A hand that has just picked the receiver up may still be somewhere that it couldn't have gone.
  @hand_place = next + limited(Vector.of(allowed(next) - next, 0.0), hand_speed * tick_seconds).xy()
}

fn Cord.turn_receiver(edit self, torque: F64) {
  if @is_held() {
    lag = in_turns(@winding.lag())
    speed = (lag.abs() * 9.0).clamp(0.4, twirl_speed)
    @winding.spin(from_turns(speed.copysign(lag) * tick_seconds))
  } else {
    @spin -= (torque / receiver_inertia + @spin * spin_drag) * tick_seconds
    @spin = @spin.clamp(-top_spin, top_spin)
    @winding.spin(from_turns(@spin * tick_seconds))
  }
}

fn Cord.push_kink(edit self) {
  @finger.tick(@rod.path, edit @winding)
  @memory.note_push(@winding)
  @finger_on_kink_at = @ticks
  @is_smoothed = true
}

// Coils spring back on a slack cord, and give way on one that's nearly straight.
fn Cord.settle_spiral(edit self) {
  if not @is_nearly_straight() {
    @weak_spot = kinking.next_weak_spot(@weak_spot)
    @is_smoothed = false
    kinking.spring_back(edit @winding)
  } else if not @is_smoothed {
    kinking.give_way(edit @winding, @weak_spot)
  }
}

fn Cord.load(self, torque: F64) -> Load {
  Load {
    torque,
    hand: if @is_held() { Vector.of(@hand_place, 0.0) } else { none },
    finger: if @finger is :dragging_cord(node, tip) { (node, Vector.of(tip, 0.0)) } else { none },
    openings: @openings(),
  }
}

fn Cord.openings(self) -> List<F64> {
  kinkiness = @winding.spiral.kinkiness()
  List.filled_by(
    coil_count,
    coil => kink_opening * kinkiness[coil * pieces_per_coil + pieces_per_coil / 2],
  )
}

// The path is where the latest tick left it, or where it began if there hasn't been one.
pub spec fn is_as_ticked(now: Path, began: Path) -> Bool {
  if Cord.tick called {
    last Cord.tick(end) returned _ and now == end.rod.path
  } else {
    now == began
  }
}

pub fn Cord.run(edit self, ticks: Int) {
  claim @winding.grip == old @winding.grip

  // Each tick starts where the last one ended, so the cord gets to the end by safe steps alone.
  claim Cord.tick.calls.size == max(ticks, 0)
  claim before Cord.tick(start) { is_as_ticked(start.rod.path, old @rod.path) }
  claim is_as_ticked(@rod.path, old @rod.path)

  for _ in 0..ticks {
    invariant is_as_ticked(@rod.path, old @rod.path)

    @tick()
  }
}
