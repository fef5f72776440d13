// The wire itself, wound round the cord's path as the ledger says. This is what gets painted.
import math { tau }

import ./cord { Cord, in_turns }
import ./elastic { Edge }
import ./geometry { Vector, approach, ramp }
import ./rod { plug, socket }
import ./spiral { Spiral, piece_count, pieces_per_coil }
import ./winding { Winding }

pub const thickness = 7.0
const coil_radius = 10.0
const kink_radius = 12.0

// A point on the wire, and the point of the cord's middle that it's beside.
pub data Bead { place: Vector, center: Vector }

// There's a bead at each end of each piece.
pub fn beads(cord: Cord) -> List<Bead> {
  wound_round(cord.rod.path.places(), cord.winding, cord.extension())
}

fn wound_round(places: [Vector], winding: Winding, extension: F64) -> List<Bead> {
  edges = elastic.edges(places)
  normals = elastic.normals(edges)
  turns = turns_along(winding.spiral, in_turns(winding.twist))
  kinkiness = winding.spiral.kinkiness()
  pulled_radius = coil_radius * (1.0 - 0.66 * ramp(extension, 1.15, 2.4))
  rooms = room_at_nodes(places, edges)

  frames = List.filled_by(
    piece_count + 1,
    bead => frame_at(places, edges, normals, F64(bead) / F64(pieces_per_coil)),
  )

  List.filled_by(piece_count + 1, bead => {
    frame = frames[bead]
    angle = tau * turns[bead]
    outward = frame.normal * angle.cos() + frame.along.cross(frame.normal) * angle.sin()

    // A kink can't be pulled flat, and so stands out from the coils round it.
    free_radius = pulled_radius + (kink_radius - pulled_radius) * kinkiness[bead]

    // Where two strands press together, both give a little, so that their wires don't overlap.
    radius = min(free_radius, room_at_bead(places, rooms, bead, frame.center))

    // The spiral narrows at each end, where it goes into its plug.
    taper = 0.1 + 0.9 * ramp(F64(min(bead, piece_count - bead)), 2.0, 14.0)
    offset = squashed(outward * (radius * taper), frames, bead)
    Bead { place: frame.center + offset, center: frame.center }
  })
}

// Links that are this many apart along the cord belong to different strands.
const strand_links = 6

// No wire needs more room than this.
const ample_room = kink_radius + 4.0

// How far from the path the line of the wire may go, at each node. Two links of different strands
// each get half of what's left between them once the wire's thickness is taken out.
fn room_at_nodes(places: [Vector], edges: [Edge]) -> List<F64> {
  var rooms = List.filled(places.size, ample_room)
  for second in socket + strand_links..plug {
    for first in socket..=second - strand_links {
      within = 2.0 * ample_room + thickness + edges[first].length + edges[second].length
      if (places[second] - places[first]).length_squared() > within * within { continue }
      near = approach(places[first], places[first + 1], places[second], places[second + 1])
      room = (near.between.length() - thickness) / 2.0
      for node in [first, first + 1, second, second + 1] { rooms[node] = min(rooms[node], room) }
    }
  }

  rooms
}

// The coils are wound round a line that cuts the path's corners, and that uses up some of the room.
fn room_at_bead(places: [Vector], rooms: [F64], bead: Int, center: Vector) -> F64 {
  (node, share) =
    (socket + bead / pieces_per_coil, F64(bead % pieces_per_coil) / F64(pieces_per_coil))
  room = rooms[node] * (1.0 - share) + rooms[node + 1] * share

  // A coil with no radius would have no handedness.
  max(room - (center - places[node].mix(places[node + 1], share)).length(), 1.0)
}

// Points to the inside of a bend, and is longer the sharper the bend is.
fn curvature_at(frames: [Frame], bead: Int) -> Vector {
  (from, to) = (frames[max(bead - 6, 0)], frames[min(bead + 6, piece_count)])
  (to.along - from.along) / (to.center - from.center).length()
}

const least_spacing = 3.0

// Coils crowd together on the inside of a bend, and would meet at its center. So they flatten.
fn squashed(offset: Vector, frames: [Frame], bead: Int) -> Vector {
  var toward_center = max(offset.dot(curvature_at(frames, bead)), 0.0)
  var most = 0.55

  // A crushed cord bends unevenly, so this also tries the bend that leads to each coil nearby.
  for coils in [-3, -2, -1, 1, 2, 3] {
    other = frames.get(bead + coils * pieces_per_coil) else continue
    chord = other.center - frames[bead].center
    toward_center = max(toward_center, 2.0 * offset.dot(chord) / chord.length_squared())

    // Coils that have been rammed together have less of their spacing to give up.
    most = min(most, max(1.0 - least_spacing / chord.length(), 0.1))
  }

  crowding = toward_center / most
  offset / (1.0 + crowding.powi(4)).sqrt().sqrt()
}

data Frame { center: Vector, along: Vector, normal: Vector }

// The path with its corners rounded off, this many coils from the socket. Each corner becomes a
// parabola, from the middle of one link to the middle of the next.
fn frame_at(places: [Vector], edges: [Edge], normals: [Vector], coils: F64) -> Frame {
  corner = socket + coils.round().to_int_clamped()
  t = coils - coils.round() + 0.5
  if corner == socket or corner == plug {
    link = min(corner, plug - 1)
    center = places[link].mix(places[link + 1], coils - F64(link - socket))
    return Frame { center, along: edges[link].along, normal: normals[link] }
  }

  from = places[corner - 1].mix(places[corner], 0.5 + t / 2.0)
  to = places[corner].mix(places[corner + 1], t / 2.0)
  along = (to - from) / (to - from).length()
  normal = geometry.carried(normals[corner - 1], edges[corner - 1].along, along)
  Frame { center: from.mix(to, t), along, normal }
}

// How many turns the wire has made at each bead. It goes round more slowly near a kink, which
// rounds off the hairpin there, but each piece still goes the way of its own handedness. Whatever
// that leaves over is shared out along with the twist, so the wire meets the receiver at the right
// angle.
fn turns_along(spiral: Spiral, twist: F64) -> List<F64> {
  kinks = spiral.kinks()
  paces = List.filled_by(piece_count, piece => pace_at(piece, kinks))
  steps = spiral.pieces.map(
    handedness => (if handedness == :right { 1.0 } else { -1.0 }) / F64(pieces_per_coil)
  )
  shared = (twist + steps.sum() - math.dot(paces, steps)) / paces.sum()

  var turns: List<F64> = [0.0]
  for piece, step in steps { turns.push(turns[piece] + paces[piece] * (step + shared)) }
  turns
}

fn pace_at(piece: Int, kinks: [Int]) -> F64 {
  var pace = 1.0
  for kink in kinks { pace = min(pace, (F64(piece - kink) + 0.5).abs() / 3.5) }
  pace
}
