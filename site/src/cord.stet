// The whole cord: the rod that moves, and the ledger of its turns. This file has its rules, its
// shape, and the hand that holds the receiver.
import math { tau }

import ./bodies { Body, phone, plug_to_handle }
import ./elastic { coil_pitch }
import ./finger { Aim, Finger }
import ./geometry { Spot, Vector, limited, spot, vector }
import ./kinking
import ./memory { Memory }
import ./path { Path, is_safe_step }
import ./rod { Load, Rod, tick_seconds, ticks_per_second }
import ./spiral { Handedness, Piece, coil_count, piece_count, pieces_per_coil }
import ./winding { Winding, one_turn }

part cord/tick, cord/touch, cord/undo

const rest_length = coil_pitch * F64(coil_count)

// How far from the socket a hand can take the receiver.
pub const reach = 2.3 * rest_length + plug_to_handle

pub const at_ease = spot(480.0, -120.0)
pub const together = spot(165.0, -112.0)

// Past this extension the cord is nearly straight, and can kink.
const nearly_straight = 2.0

pub type Cord {
  pub readonly rod: Rod,
  pub readonly winding: Winding,
  // Where the hand that holds the receiver is, and where it's going.
  pub readonly hand_place: Spot = at_ease,
  pub readonly hand_target: Spot = at_ease,
  // How fast a hanging receiver is spinning, in turns a second.
  pub readonly spin: F64 = 0.0,
  pub readonly finger: Finger = :away,
  // Where the spiral will give way. It wanders while the cord is slack, so each pull differs.
  weak_spot: Piece = piece_count / 2,
  // The kinks are as a finger or Undo left them. The cord won't give way again until it's twirled,
  // or pulled afresh.
  pub readonly is_smoothed: Bool = false,
  ticks: Int = 0,
  // The last tick that had a finger on a kink. One can come and go between two frames.
  finger_on_kink_at: Int? = none,
  pub readonly memory: Memory = Memory(),
}
  // While both ends are held, the turns in the cord stay fixed, however it coils.
  claim every method except [twirl, let_hang] { keeps_turns(old @winding, @winding) }
  // A finger that's on a kink is on a real one, and so is the magnifying glass that follows it.
  claim if @finger.kink() is some(kink) { @winding.spiral.changes_handedness_at(kink) }
  // Only the passing of time moves the cord.
  claim every method except [tick, run] { @rod.path == old @rod.path }
  // What a cord remembers is only ever its own winding, and only passing time makes that a move.
  claim every method {
    @memory.before_touch is none
      or @memory.before_touch == old @memory.before_touch
      or @memory.before_touch == old @winding
  }
  claim every method except [tick, run, push_kink, undo] {
    @memory.before_move == old @memory.before_move
  }
  // Until a finger has shifted its kink, the gold is as that finger found it.
  claim if @finger.kink() is not none and @memory.before_touch is some(before) {
    before.spiral == @winding.spiral
  }

pub spec fn Cord.remembers_nothing(self) -> Bool {
  @memory.before_move is none and @memory.before_touch is none
}

// If the hand was holding the receiver at some number of turns, it still is. A receiver that had
// come to rest there hasn't turned, and one that was still catching up is no further off.
pub spec fn keeps_turns(before: Winding, after: Winding) -> Bool {
  if before.grip is :held(turns) {
    after.grip == :held(turns)
      and min(before.turned, turns * one_turn) <= after.turned
      and after.turned <= max(before.turned, turns * one_turn)
      and (not before.is_held_at(turns) or after.is_held_at(turns))
  } else {
    true
  }
}

// The hand has gone round by just one turn this way, or not at all if the cord couldn't take it.
pub spec fn is_twirled(before: Winding, after: Winding, handedness: Handedness) -> Bool {
  if before.can_twirl(handedness) and before.grip is :held(turns) {
    after.grip is :held(now)
      and now == turns + (if handedness == :right { 1 } else { -1 })
      and after.turned == before.turned
  } else {
    identical(after, before)
  }
}

pub fn Cord.new() -> Cord {
  claim result.winding.is_held_at(0) and result.remembers_nothing()

  Cord { rod: Rod(), winding: Winding() }
}

// A cord that lies as a new one does, and is wound like this.
pub fn Cord.wound(take winding: Winding) -> Cord {
  claim result.winding == winding and result.finger == :away and result.remembers_nothing()

  Cord { ..Cord(), winding }
}

pub fn in_turns(amount: Int) -> F64 { F64(amount) / F64(one_turn) }

pub fn Cord.is_held(self) -> Bool { @winding.grip != :hanging }

// Where the middle of the receiver is.
pub fn Cord.receiver(self) -> Spot { @rod.path.place(rod.handle).xy() }

pub fn Cord.earpiece(self) -> Spot { @rod.path.place(rod.plug).xy().mix(@receiver(), 1.66) }

pub fn Cord.receiver_body(self) -> Body {
  bodies.receiver(@rod.path.place(rod.plug), @rod.path.place(rod.handle))
}

pub fn Cord.tilt(self) -> F64 {
  rod.tilt(@rod.path.place(rod.plug), @rod.path.place(rod.handle))
}

// The distance between the cord's ends, where 1 is its length at rest.
pub fn Cord.extension(self) -> F64 { @rod.path.place(rod.plug).length() / rest_length }

pub fn Cord.is_nearly_straight(self) -> Bool { @extension() >= nearly_straight }

pub fn Cord.is_wound_round_phone(self) -> Bool { @goes_round(phone.from.mix(phone.to, 0.5).xy()) }
pub fn Cord.is_wound_round_receiver(self) -> Bool { @goes_round(@receiver()) }

// As seen from the front. A free cord may go halfway round, to get to a plug on the far side.
fn Cord.goes_round(self, center: Spot) -> Bool {
  spokes = @rod.path.places()[rod.socket..=rod.plug].map(place => place.xy() - center)
  var angle = 0.0
  for i in 1..spokes.size {
    angle += spokes[i - 1].cross(spokes[i]).atan2(spokes[i - 1].dot(spokes[i]))
  }

  angle.abs() > 0.6 * tau
}

// The hand stays in reach of the socket, and below the phone or to the right of it.
fn allowed(wanted: Spot) -> Spot {
  (beside, below) = (together.x, 260.0)
  var place = spot(max(wanted.x, -200.0), max(wanted.y, -300.0))
  if place.x < beside and place.y < below {
    if beside - place.x < below - place.y { place.x = beside } else { place.y = below }
  }

  limited(Vector.of(place, 0.0), reach).xy()
}

// Sends the hand somewhere. If the receiver is hanging, the hand picks it up first.
pub fn Cord.carry_to(edit self, place: Spot) {
  claim @is_held() and @winding.turned == old @winding.turned
  claim if not old @is_held() and @winding.grip is :held(turns) {
    (turns * one_turn - @winding.turned).abs() <= one_turn / 2
  }

  if not @is_held() {
    @winding.pick_up()
    @hand_place = @receiver()
    @spin = 0.0
  }

  @hand_target = allowed(place)
}

pub fn Cord.twirl(edit self, handedness: Handedness) {
  claim is_twirled(old @winding, @winding, handedness)

  // One that's refused leaves no trace, and so can't change what the cord does later.
  claim if @winding.grip == old @winding.grip { identical(self, old self) }

  if not @winding.can_twirl(handedness) { return }
  @winding.twirl(handedness)
  @is_smoothed = false
}

pub fn Cord.let_hang(edit self) {
  claim not @is_held() and @winding.turned == old @winding.turned

  @winding.let_hang()
}
