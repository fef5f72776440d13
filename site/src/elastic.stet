// How a springy rod pushes back when it's stretched, bent and twisted. The coil as a whole is
// treated as one thick rod, after Bergou and others' "Discrete Elastic Rods".
//
// Each coil has a mass of 1, and times are in seconds.
import math { tau }

import ./geometry { Vector, carried, vector }

pub const coil_pitch = 11.0

const stretch_stiffness = 36_000.0
const bend_stiffness = 2_000_000.0
const torque_per_turn = 900_000.0

// Past about 30 degrees, the coils on the inside of a bend touch, and it's much harder to bend
// more.
const jams_at = 0.87
const jamming = 14.0

// A cord that's pulled or twisted very hard gives way, and doesn't crush its own loops.
const most_tension = 240_000.0
const most_torque = 2_100_000.0

// Grows like `x` while that's small, and never reaches `limit`.
fn softened(x: F64, limit: F64) -> F64 { x * limit / (limit * limit + x * x).sqrt() }

pub fn tension(extension: F64) -> F64 {
  force = stretch_stiffness * extension

  // Pushed together, the coils soon touch.
  if force < 0.0 { return force * (1.0 + min(-extension, 4.0)) }

  // Once the coils have been pulled out, the wire itself takes the load.
  softened(force, most_tension) + stretch_stiffness * max(extension - 0.75 * coil_pitch, 0.0)
}

pub fn torque(twist_in_turns: F64) -> F64 {
  softened(torque_per_turn * twist_in_turns, most_torque)
}

// A link, as a unit vector and a length.
pub data Edge { along: Vector, length: F64 }

pub fn edge(from: Vector, to: Vector) -> Edge {
  length = (to - from).length()
  Edge { along: (to - from) / length, length }
}

// The forces on the far ends of two links that meet. The joint between them takes the opposite of
// both. Bending straightens the joint, and torque trades the cord's twist for braids.
pub fn joint_forces(first: Edge, second: Edge, torque: F64) -> (Vector, Vector) {
  (a, b) = (first.along, second.along)
  cosine = a.dot(b)
  sharpness = 1.0 / (1.0 + cosine)
  bending = bend_stiffness * (4.0 * sharpness * sharpness + jamming * max(jams_at - cosine, 0.0))
  twisting = a.cross(b) * (torque * sharpness)
  on_first = (twisting - (b - a * cosine) * bending) / first.length
  on_second = ((a - b * cosine) * bending - twisting) / second.length
  (on_first, on_second)
}

// Both ends of the cord lie flat, so this is at right angles to them, and angles are measured from
// it.
pub const into_the_wall = vector(0.0, 0.0, 1.0)

// A normal for each link, carried from the first without any twist.
pub fn normals(edges: [Edge]) -> List<Vector> {
  var normals: List<Vector> = [into_the_wall]
  for i in 1..edges.size {
    normals.push(carried(normals[i - 1], edges[i - 1].along, edges[i].along))
  }

  normals
}

pub fn edges(places: [Vector]) -> List<Edge> {
  List.filled_by(places.size - 1, i => edge(places[i], places[i + 1]))
}

// The turns in the rod's braids, which a knot theorist would call its writhe. It's how far a normal
// has turned by the time that it's been carried to the end. That only gives the fraction, so the
// whole turns come from the answer a moment ago.
pub fn braids(places: [Vector], a_moment_ago: F64) -> F64 {
  links = edges(places)
  normal = normals(links)[links.size - 1]
  sine = into_the_wall.cross(normal).dot(links[links.size - 1].along)
  fraction = sine.atan2(into_the_wall.dot(normal)) / tau
  fraction + (a_moment_ago - fraction).round()
}
