// A check that two straight links keep their distance for the whole of a move.
//
// The caller guesses a direction. If one link is well above the other in that direction, both
// before and after the move, then it's above it all the way, and they can't have crossed. The check
// is done in whole numbers, so rounding can't fool it.

pub type Coordinate = Int where -1_000_000 <= it <= 1_000_000
pub type Gap = Int where 0 < it <= 10_000

pub data Point { x: Coordinate, y: Coordinate, z: Coordinate }
pub data Link { from: Point, to: Point }

// Each end of the link moves in a straight line, at a steady speed.
pub data Sweep { before: Link, after: Link }

// A direction is no longer than this.
pub const unit = 1024

pub type Component = Int where -unit <= it <= unit
pub data Direction { x: Component, y: Component, z: Component }

// What it means to keep a distance

// A point on each of two links, and a moment during their move. Each is given as so many `parts`
// of the way, and there can be any number of parts.
pub data Probe { parts: Int, along_first: Int, along_second: Int, moment: Int }
  where 0 < parts
    and 0 <= along_first <= parts
    and 0 <= along_second <= parts
    and 0 <= moment <= parts

spec data Vector { x: Int, y: Int, z: Int }

spec fn vector(point: Point) -> Vector { Vector { x: point.x, y: point.y, z: point.z } }
spec fn dot(a: Vector, b: Vector) -> Int { a.x * b.x + a.y * b.y + a.z * b.z }

spec fn minus(a: Vector, b: Vector) -> Vector {
  Vector { x: a.x - b.x, y: a.y - b.y, z: a.z - b.z }
}

// To stay in whole numbers, these leave out the division by `parts`.
spec fn blend(a: Int, b: Int, share: Int, parts: Int) -> Int { a * (parts - share) + b * share }

spec fn mix(a: Vector, b: Vector, share: Int, parts: Int) -> Vector {
  Vector {
    x: blend(a.x, b.x, share, parts),
    y: blend(a.y, b.y, share, parts),
    z: blend(a.z, b.z, share, parts),
  }
}

spec fn point_on(link: Link, along: Int, parts: Int) -> Vector {
  mix(vector(link.from), vector(link.to), along, parts)
}

spec fn place(sweep: Sweep, along: Int, moment: Int, parts: Int) -> Vector {
  mix(point_on(sweep.before, along, parts), point_on(sweep.after, along, parts), moment, parts)
}

spec fn is_apart_at(first: Sweep, second: Sweep, gap: Int, probe: Probe) -> Bool {
  between = minus(
    place(second, probe.along_second, probe.moment, probe.parts),
    place(first, probe.along_first, probe.moment, probe.parts),
  )

  least = gap * probe.parts * probe.parts
  dot(between, between) >= least * least
}

// No point of one link comes within `gap` of any point of the other, at any moment of the move.
pub spec fn stay_apart(first: Sweep, second: Sweep, gap: Int) -> Bool {
  every probe: Probe { is_apart_at(first, second, gap, probe) }
}

// The check

fn height(point: Point, up: Direction) -> Int { point.x * up.x + point.y * up.y + point.z * up.z }

fn is_below(low: Link, high: Link, gap: Int, up: Direction) -> Bool {
  top = max(height(low.from, up), height(low.to, up))
  bottom = min(height(high.from, up), height(high.to, up))
  bottom - top >= gap * unit
}

// Each move has to end with a little to spare. Otherwise two links could come to rest so near the
// limit that no guess was good enough to let them move again.
const spare = 16

pub fn is_clear(first: Sweep, second: Sweep, gap: Gap, up: Direction) -> Bool {
  claim if result { stay_apart(first, second, gap) }

  if up.x * up.x + up.y * up.y + up.z * up.z > unit * unit { return false }
  if not is_below(first.before, second.before, gap, up) { return false }
  if not is_below(first.after, second.after, gap + spare, up) { return false }
  prove every probe: Probe { is_apart_at(first, second, gap, probe) } by {
    below_is_apart(first, second, gap, up, probe)
  }

  true
}

// Why the check is enough

spec fn arrow(up: Direction) -> Vector { Vector { x: up.x, y: up.y, z: up.z } }

proof fn height_of_mix(a: Vector, b: Vector, share: Int, parts: Int, up: Vector) {
  claim dot(mix(a, b, share, parts), up) == blend(dot(a, up), dot(b, up), share, parts)
}

proof fn blend_is_between(a: Int, b: Int, share: Int, parts: Int) {
  require 0 <= share <= parts
  claim min(a, b) * parts <= blend(a, b, share, parts) <= max(a, b) * parts
}

// This is the Cauchy-Schwarz inequality.
proof fn length_is_at_least_height(v: Vector, up: Vector, least: Int) {
  require dot(up, up) <= unit * unit, least >= 0, dot(v, up) >= least * unit
  claim dot(v, v) >= least * least

  spec (x, y, z) = (v.y * up.z - v.z * up.y, v.z * up.x - v.x * up.z, v.x * up.y - v.y * up.x)
  prove dot(v, v) * dot(up, up) == dot(v, up) * dot(v, up) + x * x + y * y + z * z
  prove dot(v, up) * dot(v, up) >= least * least * unit * unit
}

proof fn all_of_it_is_below(low: Link, high: Link, gap: Gap, up: Direction, probe: Probe) {
  require is_below(low, high, gap, up)
  claim dot(point_on(high, probe.along_second, probe.parts), arrow(up))
      - dot(point_on(low, probe.along_first, probe.parts), arrow(up))
    >= gap * unit * probe.parts

  height_of_mix(vector(low.from), vector(low.to), probe.along_first, probe.parts, arrow(up))
  height_of_mix(vector(high.from), vector(high.to), probe.along_second, probe.parts, arrow(up))
  blend_is_between(height(low.from, up), height(low.to, up), probe.along_first, probe.parts)
  blend_is_between(height(high.from, up), height(high.to, up), probe.along_second, probe.parts)
}

proof fn below_is_apart(first: Sweep, second: Sweep, gap: Gap, up: Direction, probe: Probe) {
  require dot(arrow(up), arrow(up)) <= unit * unit
  require is_below(first.before, second.before, gap, up)
  require is_below(first.after, second.after, gap, up)
  claim is_apart_at(first, second, gap, probe)

  spec (parts, moment) = (probe.parts, probe.moment)
  spec before = minus(
    point_on(second.before, probe.along_second, parts),
    point_on(first.before, probe.along_first, parts),
  )
  spec after = minus(
    point_on(second.after, probe.along_second, parts),
    point_on(first.after, probe.along_first, parts),
  )

  all_of_it_is_below(first.before, second.before, gap, up, probe)
  all_of_it_is_below(first.after, second.after, gap, up, probe)
  height_of_mix(before, after, moment, parts, arrow(up))
  blend_is_between(dot(before, arrow(up)), dot(after, arrow(up)), moment, parts)
  length_is_at_least_height(mix(before, after, moment, parts), arrow(up), gap * parts * parts)
}
