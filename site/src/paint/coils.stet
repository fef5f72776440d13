// Paints the wire as short arcs, from the back to the front, so that each covers those behind it.
import browser

import ../geometry { Vector, ramp }
import ../spiral { Handedness, Spiral, coil_count, piece_count, pieces_per_coil }
import ../wire { Bead, thickness }
import ./pen { Pen, outline, red, shadow }

// The beads `first..=last`, which are all on the near side of the coil or all on the far side.
data Arc { first: Int, last: Int, is_near: Bool, depth: F64 }

const longest_arc = 7

fn is_near(beads: [Bead], piece: Int) -> Bool {
  (from, to) = (beads[piece], beads[piece + 1])
  from.place.z + to.place.z < from.center.z + to.center.z
}

fn arcs_of(beads: [Bead], kinks: [Int]) -> List<Arc> {
  claim every arc in result {
    0 <= arc.first < arc.last < beads.size
      and every at in arc.first + 1..arc.last { not kinks.has(at) }
  }

  var arcs = List<Arc>(), first = 0
  for last in 1..beads.size {
    side = is_near(beads, first)
    is_at_end = last == beads.size - 1 or kinks.has(last)
    if is_at_end or last - first == longest_arc or is_near(beads, last) != side {
      arcs.push(Arc { first, last, is_near: side, depth: beads[(first + last) / 2].place.z })
      first = last
    }
  }

  arcs.sorted_by(arc => -arc.depth)
}

// How much each coil is in the shade of strands that pass in front of it, from 0 to 1. Without
// this, a braid is just a jumble of coils.
fn shade_of_coils(beads: [Bead]) -> List<F64> {
  centers = List.filled_by(coil_count, coil => beads[coil * pieces_per_coil + 6].center)
  centers.map(center => centers.map(other => shade_from(other - center)).max() else 0.0)
}

fn shade_from(offset: Vector) -> F64 {
  across = offset.xy().length()
  ramp(-offset.z - 0.35 * across, 0.0, 14.0) * ramp(across, 52.0, 20.0)
}

fn trace_wire(pen: Pen, beads: [Bead], right: F64 = 0.0, down: F64 = 0.0) {
  pen.begin_path()
  for bead in beads { pen.line_to(bead.place.x + right, bead.place.y + down) }
}

pub fn paint_shadow(pen: Pen, beads: [Bead]) {
  trace_wire(pen, beads, right: 14.0, down: 18.0)
  outline(pen, thickness + 1.0, shadow)
}

pub fn paint(pen: Pen, beads: [Bead], spiral: Spiral) {
  // Each piece is tinted by its own handedness, so red meets gold only at a kink.
  claim before paint_arc(_, _, arc, handedness, _) {
    every piece in arc.first..min(arc.last, piece_count) { spiral.pieces[piece] == handedness }
  }

  shades = shade_of_coils(beads)
  for arc in arcs_of(beads, spiral.kinks()) {
    piece = (arc.first + arc.last) / 2
    paint_arc(pen, beads, arc, spiral.pieces[piece], shades[piece / pieces_per_coil])
  }
}

// Left-handed wire is tinted gold, so that it can be seen from across the room.
fn paint_arc(pen: Pen, beads: [Bead], arc: Arc, handedness: Handedness, shade: F64) {
  hue = if handedness == :left { 42 } else { 8 }
  trace_wire(pen, beads[arc.first..=arc.last])

  // A square end keeps the dark edge from drawing a seam across the next arc.
  pen.line_cap = :butt
  outline(pen, thickness + 1.6, red.edge)
  pen.line_cap = :round
  lightness = (if arc.is_near { 57.0 } else { 40.0 }) * (1.0 - 0.45 * shade)
  outline(pen, thickness - 0.6, "hsl({hue} 80% {lightness.to_fixed(0)}%)")
  if arc.is_near and arc.last - arc.first > 4 {
    trace_wire(pen, beads[arc.first + 2..arc.last - 1], right: -0.8, down: -1.0)
    outline(pen, 1.8, "hsl({hue + 10} 100% {(84.0 - 42.0 * shade).to_fixed(0)}%)")
  }
}
