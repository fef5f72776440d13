// Paints the wire as short arcs, from the back to the front, so that each covers those behind it.
import browser

import ../wire { Bead, thickness }
import ./pen { Pen, outline, red, shadow }

// The beads `first..=last`, which are all on the near side of the coil or all on the far side.
data Arc { first: Int, last: Int, is_near: Bool, depth: F64 }

const longest_arc = 7

fn is_near(beads: [Bead], piece: Int) -> Bool {
  beads[piece].place.z + beads[piece + 1].place.z
    < beads[piece].center.z + beads[piece + 1].center.z
}

fn arcs_of(beads: [Bead]) -> List<Arc> {
  var arcs = List<Arc>(), first = 0
  for last in 1..beads.size {
    side = is_near(beads, first)
    if last == beads.size - 1 or last - first == longest_arc or is_near(beads, last) != side {
      arcs.push(Arc { first, last, is_near: side, depth: beads[(first + last) / 2].place.z })
      first = last
    }
  }

  arcs.sorted_by(arc => -arc.depth)
}

fn trace_wire(pen: Pen, beads: [Bead], right: F64 = 0.0, down: F64 = 0.0) {
  pen.begin_path()
  for bead in beads { pen.line_to(bead.place.x + right, bead.place.y + down) }
}

pub fn paint_shadow(pen: Pen, beads: [Bead]) {
  trace_wire(pen, beads, right: 14.0, down: 18.0)
  outline(pen, thickness + 1.0, shadow)
}

pub fn paint(pen: Pen, beads: [Bead]) {
  for arc in arcs_of(beads) {
    trace_wire(pen, beads[arc.first..=arc.last])

    // A square end keeps the dark edge from drawing a seam across the next arc.
    pen.line_cap = :butt
    outline(pen, thickness + 1.6, red.edge)
    pen.line_cap = :round
    outline(pen, thickness - 0.6, if arc.is_near { red.body } else { red.shade })
    if arc.is_near and arc.last - arc.first > 3 {
      trace_wire(pen, beads[arc.first + 1..arc.last], right: -0.8, down: -1.0)
      outline(pen, 1.7, red.gloss)
    }
  }
}
