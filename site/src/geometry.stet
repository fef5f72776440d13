// Space has x to the right, y down and z into the wall, which makes it right-handed. A unit is
// about a pixel when the view isn't zoomed.
import vectors

pub type Vector = vectors.Vec3<F64>
pub type Spot = vectors.Vec2<F64>

pub fn vector(x: F64, y: F64, z: F64 = 0.0) -> Vector { Vector { x, y, z } }
pub fn spot(x: F64, y: F64) -> Spot { Spot { x, y } }

pub fn limited(v: Vector, longest: F64) -> Vector {
  squared = v.length_squared()
  if squared > longest * longest { v * (longest / squared.sqrt()) } else { v }
}

// Rises smoothly from 0 to 1 as `x` goes from `low` to `high`.
pub fn ramp(x: F64, low: F64, high: F64) -> F64 {
  share = ((x - low) / (high - low)).clamp(0.0, 1.0)
  share * share * (3.0 - 2.0 * share)
}

// How far along the line from `a` to `b` it comes nearest to `point`, from 0 to 1.
pub fn share_nearest(a: Vector, b: Vector, point: Vector) -> F64 {
  ((point - a).dot(b - a) / max((b - a).length_squared(), 1e-9)).clamp(0.0, 1.0)
}

// Where two lines come nearest, as a share of the way along each, and the step from one to the
// other.
pub data Approach { along_first: F64, along_second: F64, between: Vector }

pub fn approach(a: Vector, b: Vector, c: Vector, d: Vector) -> Approach {
  normal = (b - a).cross(d - c)
  crossing = normal.length_squared()

  // Parallel lines are as near at one place as at another.
  guess = if crossing < 1e-9 { 0.5 } else { (c - a).cross(d - c).dot(normal) / crossing }
  along_second = share_nearest(c, d, a.mix(b, guess.clamp(0.0, 1.0)))
  on_second = c.mix(d, along_second)
  along_first = share_nearest(a, b, on_second)
  Approach { along_first, along_second, between: on_second - a.mix(b, along_first) }
}

// Carries `normal` round a bend, from one unit tangent to the next, without twisting it.
pub fn carried(normal: Vector, from: Vector, to: Vector) -> Vector {
  normal - (from + to) * (normal.dot(to) / (1.0 + from.dot(to)))
}
