// How kinks come, move and go. Each call winds a piece or two of the spiral the other way, and
// leaves the turns in the cord as they were.
import ./spiral { Piece, Stretch, piece_count }
import ./winding { Winding, most_strain, one_turn }

// A reversed stretch that's just been made grows to at least this many pieces.
const shortest_new = 18

// One that's shorter than this springs back by itself, unless the cord is pulled straight.
const shortest_lasting = 9

pub spec fn has_same_turns(a: Winding, b: Winding) -> Bool {
  a.grip == b.grip and a.turned == b.turned
}

// A cord gives way somewhere in its middle half.
const first_weak_spot = piece_count / 4
const weak_spot_count = piece_count / 2

// This is about three fifths of the count, so each spot is far from the last few. It shares no
// factor with the count, so every spot gets its turn.
const weak_spot_stride = 293

pub fn next_weak_spot(weak_spot: Piece) -> Piece {
  first_weak_spot + (weak_spot - first_weak_spot + weak_spot_stride) % weak_spot_count
}

// A cord that's nearly straight hardly knows which way it was wound, and starts to reverse at its
// weakest spot. That uses up twist to the left. Enough twist to the right winds it back.
pub fn give_way(edit winding: Winding, weak_spot: Piece) {
  claim has_same_turns(winding, old winding)

  strain = winding.strain()
  weak = winding.spiral.stretch_at(weak_spot)
  if strain > 4 * one_turn {
    if winding.spiral.pieces.find(:left) is some(piece) { winding.wind(piece, :right) }
  } else if weak.handedness == :left {
    enough = if weak.size() < shortest_new { 7 * one_turn / 2 } else { 0 }
    if strain < enough { lengthen(edit winding, weak, weak_spot) }
  } else if strain
      <= (if winding.spiral.reversed_pieces() == 0 { one_turn / 2 } else { -2 * one_turn }) {
    winding.wind(weak_spot, :left)
  }
}

// Grows a reversed stretch at whichever end is nearer to where it began.
fn lengthen(edit winding: Winding, stretch: Stretch, origin: Int) {
  is_start_nearer = origin - stretch.from < stretch.to - origin
  if stretch.starts_at_kink() and (is_start_nearer or not stretch.ends_at_kink()) {
    winding.wind(stretch.from - 1, :left)
  } else if stretch.ends_at_kink() {
    winding.wind(stretch.to, :left)
  }
}

pub fn spring_back(edit winding: Winding) {
  claim has_same_turns(winding, old winding)

  stretches = winding.spiral.stretches()
  sliver =
    stretches.first_where(it => it.handedness == :left and it.size() < shortest_lasting) else return
  winding.wind(sliver.from, :right)
}

pub table Way | step: Int {
  to_phone    | -1
  to_receiver | 1
}

// The reversed stretch that this kink is at one end of.
pub fn reversed_beside(winding: Winding, kink: Int) -> Stretch {
  winding.spiral.stretch_at(if winding.spiral.pieces[kink] == :left { kink } else { kink - 1 })
}

// Whether pushing this reversed stretch this way would add to the twist of a cord that can take no
// more.
pub fn is_blocked(winding: Winding, stretch: Stretch, way: Way) -> Bool {
  claim if result { (winding.twist + winding.braids).abs() >= 12 * one_turn }

  if stretch.starts_at_kink() == stretch.ends_at_kink() { return false }
  is_growing = stretch.ends_at_kink() == (way == :to_receiver)
  (if is_growing { winding.strain() } else { -winding.strain() }) >= most_strain
}

// Pushes a kink along by one piece, and returns where it has got to.
//
// If the reversed stretch has a kink at its other end, that one comes too, and the twist doesn't
// change. Otherwise the stretch grows or shrinks, for as long as the cord can take the strain.
pub fn push(edit winding: Winding, kink: Int, way: Way) -> Int {
  require 0 < kink < piece_count
  claim has_same_turns(winding, old winding)

  stretch = reversed_beside(winding, kink)
  if is_blocked(winding, stretch, way) { return kink }
  if way == :to_receiver {
    if stretch.starts_at_kink() { winding.wind(stretch.from, :right) }
    if stretch.ends_at_kink() { winding.wind(stretch.to, :left) }
  } else {
    if stretch.starts_at_kink() { winding.wind(stretch.from - 1, :left) }
    if stretch.ends_at_kink() { winding.wind(stretch.to - 1, :right) }
  }

  kink + way.step
}
