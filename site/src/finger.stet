// The player's other hand, which can drag the cord, or move a kink along it.
import ./geometry { Spot }
import ./kinking { Way, has_same_turns }
import ./path { Path }
import ./rod { plug, socket }
import ./spiral { piece_count, pieces_per_coil }
import ./winding { Winding }

// A finger that's dragging follows a pointer. One that's chasing goes to the end by itself, as it
// does after Chase a kink.
pub type Finger =
  | away
  | dragging_cord(node: Int, tip: Spot)
  | dragging_kink(kink: Int, aim: Aim)
  | chasing(kink: Int, way: Way)

// Where a kink is being dragged to: a place, a step away from one of the cord's own beads, or right
// off one end.
pub type Aim = at(tip: Spot) | beside(bead: Int, step: Spot) | off(Way)

// Where the middle of the cord is, beside this bead.
pub fn place_of(path: Path, bead: Int) -> Spot {
  (node, share) =
    (socket + bead / pieces_per_coil, F64(bead % pieces_per_coil) / F64(pieces_per_coil))
  path.place(node).mix(path.place(node + 1), share).xy()
}

// A finger that comes down here. It takes a kink that's within reach, or else the cord.
pub fn touching(path: Path, winding: Winding, tip: Spot, reach: F64) -> Finger {
  kinks = winding.spiral.kinks()
  if kinks.min_by(kink => (place_of(path, kink) - tip).length()) is some(kink) {
    if (place_of(path, kink) - tip).length() <= reach { return :dragging_kink(kink, :at(tip)) }
  }

  distances = path.places()[socket + 1..plug].map(place => (place.xy() - tip).length())
  nearest = distances.min() else return :away
  if nearest <= reach and distances.find(nearest) is some(i) {
    :dragging_cord(socket + 1 + i, tip)
  } else {
    :away
  }
}

// A finger that will push a reversed stretch off the nearer end of the cord, from behind.
pub fn chasing(winding: Winding) -> Finger {
  first = winding.spiral.kinks().first() else return :away
  stretch = kinking.reversed_beside(winding, first)
  if stretch.from <= piece_count - stretch.to {
    :chasing(stretch.to, :to_phone)
  } else {
    :chasing(stretch.from, :to_receiver)
  }
}

pub fn Finger.kink(self) -> Int? {
  match self {
    :dragging_kink(kink, _) | :chasing(kink, _) => kink
    :away | :dragging_cord(_, _) => none
  }
}

// It's going by itself, but has to wait until the cord can take more twist.
pub fn Finger.is_stalled(self, winding: Winding) -> Bool {
  self is :chasing(kink, way)
    and kinking.is_blocked(winding, kinking.reversed_beside(winding, kink), way)
}

pub fn Finger.move_to(edit self, tip: Spot) {
  match self {
    :dragging_cord(node, _) => self = :dragging_cord(node, tip)
    :dragging_kink(kink, _) => self = :dragging_kink(kink, :at(tip))
    :away | :chasing(_, _) => return
  }
}

// Moves the finger's kink as far as it goes in one tick. A chase goes one piece, which the eye can
// follow. A drag goes up to two, so that it doesn't lag far behind the pointer.
pub fn Finger.tick(edit self, path: Path, edit winding: Winding) {
  claim has_same_turns(winding, old winding)

  @push(path, edit winding)
  if self is :dragging_kink(_, _) { @push(path, edit winding) }
}

// Pushes the finger's kink along by a piece, if it has one.
fn Finger.push(edit self, path: Path, edit winding: Winding) {
  claim has_same_turns(winding, old winding)

  kink = @kink() else return
  way = @way(path) else return
  stretch = kinking.reversed_beside(winding, kink)
  moved = kinking.push(edit winding, kink, way)
  other = (if kink == stretch.from { stretch.to } else { stretch.from }) + way.step

  // When its own kink goes off the end or meets another, the finger moves on to the one behind.
  kinks = winding.spiral.kinks()
  self = match (self, [moved, other].first_where(at => kinks.has(at))) {
    (:dragging_kink(_, aim), some(next)) => :dragging_kink(next, aim)
    (:chasing(_, _), some(next)) => :chasing(next, way)
    else => :away
  }
}

// A kink goes whichever way along the cord takes it nearer to the fingertip.
fn Finger.way(self, path: Path) -> Way? {
  if self is :chasing(_, way) { return way }
  :dragging_kink(kink, aim) = self else return none
  tip = match aim {
    :at(place) => place
    :beside(bead, step) => place_of(path, bead) + step
    :off(way) => return way
  }

  behind = place_of(path, max(kink - pieces_per_coil, 0))
  ahead = place_of(path, min(kink + pieces_per_coil, piece_count))
  lead = (tip - place_of(path, kink)).dot((ahead - behind).normalize_or_zero())
  if lead > 4.0 { :to_receiver } else if lead < -4.0 { :to_phone } else { none }
}
