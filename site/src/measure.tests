// Measurements of the wire as it's drawn. They know nothing of the ledger or of how the wire was
// made, so that tests can hold the picture to the rules.
import ./cord { Cord }
import ./geometry { Vector }
import ./rod { grip, plug }
import ./wire { Bead }

// 1 or -1 if the two lines cross as seen from the front, by the hand of the crossing, or else 0.
fn crossing(a: Vector, b: Vector, c: Vector, d: Vector) -> Int {
  (first, second, apart) = ((b - a).xy(), (d - c).xy(), (c - a).xy())
  slant = first.cross(second)
  if slant == 0.0 { return 0 }
  (s, t) = (apart.cross(second) / slant, apart.cross(first) / slant)
  if not (0.0 <= s < 1.0 and 0.0 <= t < 1.0) { return 0 }
  if (a.mix(b, s).z - c.mix(d, t).z) * slant > 0.0 { 1 } else { -1 }
}

// A bead further on from the end of the cord, inside the phone or the receiver. At a whole turn the
// wire is fixed right behind the middle, where it's a toss-up whether it crosses. So this is turned
// a little, the same way at both ends.
fn beyond(end: Bead, along: Vector, distance: F64) -> Bead {
  center = end.center + along * distance
  Bead { place: center + geometry.vector(0.1 * along.y, -0.1 * along.x, 1.0), center }
}

// How many times the wire goes round the middle of the cord, which a knot theorist would call their
// linking number. It's half the number of times that one is seen to cross the other.
pub fn linking_number(cord: Cord) -> F64 {
  (drawn, path) = (wire.beads(cord), cord.rod.path.places())
  first = beyond(drawn[0], (path[1] - path[0]).normalize_or_zero(), -60.0)
  last = beyond(drawn[drawn.size - 1], (path[grip] - path[plug]).normalize_or_zero(), 60.0)
  beads = [first] + drawn + [last]

  // On a cord with no twist, some beads are exactly in front of the middle, unless they're nudged.
  nudge = geometry.vector(3e-5, 7e-5)
  var crossings = 0
  for i in 1..beads.size {
    (a, b) = (beads[i - 1].place + nudge, beads[i].place + nudge)
    for j in 1..beads.size {
      crossings += crossing(a, b, beads[j - 1].center, beads[j].center)
    }
  }

  F64(crossings) / 2.0
}

// The least distance between two beads that are more than half a coil apart along the wire.
pub fn closest_pass(beads: [Bead]) -> F64 {
  var least = F64.infinity()
  for i in 7..beads.size {
    for j in 0..i - 6 {
      least = min(least, (beads[i].place - beads[j].place).length_squared())
    }
  }

  least.sqrt()
}

// Whether the wire goes round the middle as a right-handed screw does, from this bead to the next.
pub fn is_right_handed(beads: [Bead], at: Int) -> Bool {
  (here, next) = (beads[at], beads[at + 1])
  (here.place - here.center).cross(next.place - next.center).dot(next.center - here.center) > 0.0
}

// The beads at which the wire stops going round one way and starts going round the other.
pub fn changes_of_hand(beads: [Bead]) -> List<Int> {
  var changes = List<Int>()
  for at in 1..beads.size - 1 {
    if is_right_handed(beads, at - 1) != is_right_handed(beads, at) { changes.push(at) }
  }

  changes
}
