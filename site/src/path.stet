// The line down the middle of the cord, as a chain of links. It's what the page draws, and it can
// only be changed by a move in which no link goes through another.
import ./clearance { Direction, Gap, Link, Point, Sweep, is_clear, stay_apart, unit }
import ./geometry { Vector, approach, vector }
import ./spiral { coil_count }

// There's a link for each coil. One more at the start lies inside the phone, and one at the end
// inside the receiver.
pub const link_count = coil_count + 2

// A point's coordinates count this many to a unit of space.
const fineness = 32

// How far apart the middles of two strands stay. Links that are near each other along the cord are
// near each other in space too, so they get less.
pub fn gap(first: Int, second: Int) -> Gap {
  require 0 <= first, first + 2 <= second < link_count
  claim result >= 4 * fineness
  claim if second - first >= 6 { result == 20 * fineness }

  min(second - first - 1, 5) * 4 * fineness
}

// Links that are this far apart, in units of space, have their gap and a little to spare.
pub fn easy_gap(first: Int, second: Int) -> F64 { F64(gap(first, second)) / F64(fineness) + 1.5 }

pub type Path { pub readonly points: List<Point> }
  claim @points.size == link_count + 1
  claim every method { is_safe_step(old self, self) }

// The rule says for itself which points make a link, so that it can't share a slip with the code.
spec fn journey(before: [Point], after: [Point], link: Int) -> Sweep {
  Sweep {
    before: Link { from: before[link], to: before[link + 1] },
    after: Link { from: after[link], to: after[link + 1] },
  }
}

// Every two links that don't share an end keep their gap, all the way from `before` to `after`.
pub spec fn never_passes_through(before: [Point], after: [Point]) -> Bool {
  every second in 2..link_count {
    every first in 0..second - 1 {
      stay_apart(journey(before, after, first), journey(before, after, second), gap(first, second))
    }
  }
}

pub spec fn is_safe_step(from: Path, to: Path) -> Bool {
  to == from or never_passes_through(from.points, to.points)
}

// This is none if the places are too crowded to start from.
pub fn Path.through(places: [Vector]) -> Path? {
  require places.size == link_count + 1
  claim if result is some(path) { never_passes_through(path.points, path.points) }

  points = places.map(point_at)
  if clashes(points, points).is_empty() { Path { points } } else { none }
}

// Moves the path to these places. If that isn't safe it stays, and returns each pair at fault.
pub fn Path.move_to(edit self, places: [Vector]) -> List<(Int, Int)> {
  require places.size == link_count + 1
  claim if result.is_empty() {
    @points == places.map(point_at) and never_passes_through(old @points, @points)
  } else {
    identical(self, old self)
  }

  points = places.map(point_at)
  at_fault = clashes(@points, points)
  if at_fault.is_empty() { @points = points }
  at_fault
}

pub fn Path.place(self, node: Int) -> Vector { place_of(@points[node]) }
pub fn Path.places(self) -> List<Vector> { @points.map(place_of) }

fn clashes(before: [Point], after: [Point]) -> List<(Int, Int)> {
  require before.size == link_count + 1, after.size == link_count + 1
  claim if result.is_empty() { never_passes_through(before, after) }

  sweeps =
    List.filled_by(link_count, i => Sweep { before: link_at(before, i), after: link_at(after, i) })
  var at_fault = List<(Int, Int)>()
  for second in 2..link_count {
    // The prover can find these two by itself, but it takes a long search.
    invariant if at_fault.is_empty() {
      every later in 2..second {
        every earlier in 0..later - 1 {
          stay_apart(sweeps[earlier], sweeps[later], gap(earlier, later))
        }
      }
    }

    spec was_clear = at_fault.is_empty()
    for first in 0..second - 1 {
      invariant if at_fault.is_empty() {
        was_clear and every earlier in 0..first {
          stay_apart(sweeps[earlier], sweeps[second], gap(earlier, second))
        }
      }

      if not can_pass(sweeps[first], sweeps[second], gap(first, second)) {
        at_fault.push((first, second))
      }
    }
  }

  at_fault
}

fn link_at(points: [Point], link: Int) -> Link { Link { from: points[link], to: points[link + 1] } }

// Most links are far apart, and for those a rough guess at the direction is good enough.
fn can_pass(first: Sweep, second: Sweep, least: Gap) -> Bool {
  claim if result { stay_apart(first, second, least) }

  is_clear(first, second, least, nearest_axis(first.after.from, second.after.from))
    or is_clear(first, second, least, best_direction(first.after, second.after))
    or is_clear(first, second, least, best_direction(first.before, second.before))
}

fn nearest_axis(from: Point, to: Point) -> Direction {
  (right, down) = (Int(to.x) - from.x, Int(to.y) - from.y)
  if right.abs() > down.abs() {
    Direction { x: if right > 0 { unit } else { -unit }, y: 0, z: 0 }
  } else {
    Direction { x: 0, y: if down > 0 { unit } else { -unit }, z: 0 }
  }
}

fn best_direction(first: Link, second: Link) -> Direction {
  nearest =
    approach(place_of(first.from), place_of(first.to), place_of(second.from), place_of(second.to))

  // This is a little short, so that rounding can't make it too long.
  up = nearest.between.normalize_or_zero() * F64(unit - 1)
  Direction {
    x: up.x.round().to_int_clamped(-unit, unit),
    y: up.y.round().to_int_clamped(-unit, unit),
    z: up.z.round().to_int_clamped(-unit, unit),
  }
}

fn point_at(place: Vector) -> Point {
  Point { x: coordinate(place.x), y: coordinate(place.y), z: coordinate(place.z) }
}

fn coordinate(distance: F64) -> clearance.Coordinate {
  (distance * F64(fineness)).round().to_int_clamped(-1_000_000, 1_000_000)
}

fn place_of(point: Point) -> Vector {
  vector(F64(point.x), F64(point.y), F64(point.z)) / F64(fineness)
}
