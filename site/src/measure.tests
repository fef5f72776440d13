// Measurements of the wire as it's drawn. They know nothing of the ledger or of how the wire was
// made, so that tests can hold the picture to the rules.
import ./cord { Cord }
import ./geometry { Vector }
import ./rod { handle, plug }
import ./wire { Bead }

// 1 or -1 if the two lines cross as seen from the front, by the handedness of the crossing, or
// else 0.
fn crossing(a: Vector, b: Vector, c: Vector, d: Vector) -> Int {
  (first, second, apart) = ((b - a).xy(), (d - c).xy(), (c - a).xy())
  slant = first.cross(second)
  if slant == 0.0 { return 0 }
  (s, t) = (apart.cross(second) / slant, apart.cross(first) / slant)
  if not (0.0 <= s < 1.0 and 0.0 <= t < 1.0) { return 0 }
  if (a.mix(b, s).z - c.mix(d, t).z) * slant > 0.0 { 1 } else { -1 }
}

// A bead further on from the end of the cord, inside the phone or the receiver. At a whole turn the
// wire is fixed right behind the middle, where it's a toss-up whether it crosses. So this is turned
// a little, the same way at both ends.
fn beyond(end: Bead, along: Vector, distance: F64) -> Bead {
  center = end.center + along * distance
  Bead { place: center + geometry.vector(0.1 * along.y, -0.1 * along.x, 1.0), center }
}

// How many times the wire goes round the middle of the cord, which a knot theorist would call their
// linking number. It's half the number of times that one is seen to cross the other.
pub fn linking_number(cord: Cord) -> F64 {
  (drawn, path) = (wire.beads(cord), cord.rod.path.places())
  first = beyond(drawn[0], (path[1] - path[0]).normalize_or_zero(), -60.0)
  last = beyond(drawn[drawn.size - 1], (path[handle] - path[plug]).normalize_or_zero(), 60.0)
  beads = [first] + drawn + [last]

  // On a cord with no twist, some beads are exactly in front of the middle, unless they're nudged.
  nudge = geometry.vector(3e-5, 7e-5)
  var crossings = 0
  for i in 1..beads.size {
    (a, b) = (beads[i - 1].place + nudge, beads[i].place + nudge)
    for j in 1..beads.size {
      crossings += crossing(a, b, beads[j - 1].center, beads[j].center)
    }
  }

  F64(crossings) / 2.0
}

// A ball that holds some of the wire, all through a move.
data Ball { center: Vector, radius: F64 }

fn balls(before: [Bead], after: [Bead], pieces: Int) -> List<Ball> {
  List.filled_by((before.size - 1) / pieces, i => {
    (from, to) = (i * pieces, (i + 1) * pieces)
    center = before[from].place.mix(after[to].place, 0.5)
    var squared = 0.0
    for at in from..=to {
      squared = max(squared, (before[at].place - center).length_squared())
      squared = max(squared, (after[at].place - center).length_squared())
    }

    Ball { center, radius: squared.sqrt() }
  })
}

fn Ball.is_within(self, other: Ball, distance: F64) -> Bool {
  reach = @radius + other.radius + distance
  (@center - other.center).length_squared() < reach * reach
}

// The ends of one piece, and then of another.
type Pair = [Vector; 4]

fn pair(beads: [Bead], first: Int, second: Int) -> Pair {
  [beads[first].place, beads[first + 1].place, beads[second].place, beads[second + 1].place]
}

// Looks halfway through the move. If the pieces could have been too near at some other moment, it
// looks into each half.
fn comes_within(before: Pair, after: Pair, distance: F64) -> Bool {
  var middle = before, drift = 0.0
  for i in 0..4 { middle[i] = before[i].mix(after[i], 0.5) }
  for (i, j) in [(0, 2), (0, 3), (1, 2), (1, 3)] {
    drift = max(drift, ((after[j] - after[i]) - (middle[j] - middle[i])).length())
  }

  apart = geometry.approach(middle[0], middle[1], middle[2], middle[3]).between.length()
  if apart < distance { return true }
  if apart - drift >= distance or drift < 0.001 { return false }
  comes_within(before, middle, distance) or comes_within(middle, after, distance)
}

// Two pieces that are at least this far apart along the wire, and come within `distance` of each
// other. That's at any point of their lines, and at any moment of a straight move from `before` to
// `after`.
pub fn near_miss(before: [Bead], after: [Bead], pieces_apart: Int, distance: F64) -> (Int, Int)? {
  (coils, pieces) = (balls(before, after, 12), balls(before, after, 1))
  for later, coil in coils {
    for earlier in 0..=later - pieces_apart / 12 {
      if not coil.is_within(coils[earlier], distance) { continue }
      for first in 12 * earlier..12 * earlier + 12 {
        if not coil.is_within(pieces[first], distance) { continue }
        for second in max(12 * later, first + pieces_apart)..12 * later + 12 {
          if pieces[first].is_within(pieces[second], distance)
              and comes_within(pair(before, first, second), pair(after, first, second), distance) {
            return (first, second)
          }
        }
      }
    }
  }

  none
}

// Strands that are six coils apart along the cord keep the wire's whole thickness between their
// lines. Nearer ones may overlap, but their lines don't meet.
pub fn expect_clear(beads: [Bead]) {
  expect near_miss(beads, beads, 6 * 12, 7.0) is none
  expect near_miss(beads, beads, 6, 2.0) is none
}

// Whether the wire goes round the middle as a right-handed screw does, from this bead to the next.
pub fn is_right_handed(beads: [Bead], at: Int) -> Bool {
  (here, next) = (beads[at], beads[at + 1])
  (here.place - here.center).cross(next.place - next.center).dot(next.center - here.center) > 0.0
}

// The beads at which the wire stops going round one way and starts going round the other.
pub fn changes_of_handedness(beads: [Bead]) -> List<Int> {
  var changes = List<Int>()
  for at in 1..beads.size - 1 {
    if is_right_handed(beads, at - 1) != is_right_handed(beads, at) { changes.push(at) }
  }

  changes
}

// A flat loop of 24 pieces, whose second piece crosses its last but one, this far in front of it.
fn crossed_loop(depth: F64) -> List<Bead> {
  List.filled_by(25, i => {
    t = (F64(i) - 12.0) / 10.5
    place =
      geometry.vector(200.0 * (t * t * t - t), 200.0 * t * t, if i < 12 { 0.0 } else { depth })
    Bead { place, center: place }
  })
}

test "a near miss is seen between beads, and between two shapes that are both clear" {
  (near, behind, ahead) = (crossed_loop(6.0), crossed_loop(30.0), crossed_loop(-50.0))
  expect near_miss(near, near, 12, 6.1) == (1, 22) and near_miss(near, near, 12, 5.9) is none
  expect near_miss(near, near, 22, 6.1) is none
  expect near_miss(behind, near, 12, 5.9) is none
  expect near_miss(ahead, ahead, 12, 7.0) is none and near_miss(behind, ahead, 12, 0.1) == (1, 22)
}
