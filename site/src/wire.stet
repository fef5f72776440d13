// The wire itself, wound round the cord's path as the ledger says. This is what gets painted.
import math { tau }

import ./cord { Cord, in_turns }
import ./elastic { Edge }
import ./geometry { Vector, ramp }
import ./rod { plug, socket }
import ./spiral { Spiral, piece_count, pieces_per_coil }

pub const thickness = 7.0
const coil_radius = 10.0
const kink_radius = 12.0

// A point on the wire, and the point of the cord's middle that it's beside.
pub data Bead { place: Vector, center: Vector }

// There's a bead at each end of each piece.
pub fn beads(cord: Cord) -> List<Bead> {
  places = cord.rod.path.places()
  edges = elastic.edges(places)
  normals = elastic.normals(edges)
  turns = turns_along(cord.winding.spiral)
  twist = in_turns(cord.winding.twist)
  kinkiness = cord.winding.spiral.kinkiness()
  pulled_radius = coil_radius * (1.0 - 0.66 * ramp(cord.stretch(), 1.15, 2.4))

  List.filled_by(piece_count + 1, bead => {
    frame = frame_at(places, edges, normals, F64(bead) / F64(pieces_per_coil))
    angle = tau * (turns[bead] + twist * F64(bead) / F64(piece_count))
    outward = frame.normal * angle.cos() + frame.along.cross(frame.normal) * angle.sin()

    // A kink can't be pulled flat, and so stands out from the coils round it.
    radius = pulled_radius + (kink_radius - pulled_radius) * kinkiness[bead]

    // The spiral narrows at each end, where it goes into its plug.
    taper = 0.1 + 0.9 * ramp(F64(min(bead, piece_count - bead)), 2.0, 14.0)
    Bead { place: frame.center + outward * (radius * taper), center: frame.center }
  })
}

data Frame { center: Vector, along: Vector, normal: Vector }

// The path with its corners rounded off, this many coils from the socket. Each corner becomes a
// parabola, from the middle of one link to the middle of the next.
fn frame_at(places: [Vector], edges: [Edge], normals: [Vector], coils: F64) -> Frame {
  corner = socket + coils.round().to_int_clamped()
  t = coils - coils.round() + 0.5
  if corner == socket or corner == plug {
    link = min(corner, plug - 1)
    center = places[link].mix(places[link + 1], coils - F64(link - socket))
    return Frame { center, along: edges[link].along, normal: normals[link] }
  }

  from = places[corner - 1].mix(places[corner], 0.5 + t / 2.0)
  to = places[corner].mix(places[corner + 1], t / 2.0)
  along = (to - from) / (to - from).length()
  normal = geometry.carried(normals[corner - 1], edges[corner - 1].along, along)
  Frame { center: from.mix(to, t), along, normal }
}

// How many turns the untwisted spiral has made at each bead. Each is averaged with its neighbors,
// which changes nothing along a stretch, but rounds off the hairpin at a kink.
fn turns_along(spiral: Spiral) -> List<F64> {
  var pieces: List<F64> = [0.0]
  for i, hand in spiral.hands {
    pieces.push(pieces[i] + if hand == :right { 1.0 } else { -1.0 })
  }

  List.filled_by(piece_count + 1, bead => {
    reach = min(3, min(bead, piece_count - bead))
    pieces[bead - reach..=bead + reach].sum() / F64((2 * reach + 1) * pieces_per_coil)
  })
}
