// The cord's motion. Forces propose where each node goes next, and the path decides if it may.
import math { pi }

import ./bodies { Body, phone, plug_to_handle }
import ./contact { Contact, cord_radius }
import ./elastic { coil_pitch }
import ./geometry { Vector, approach, limited, ramp, share_nearest, vector }
import ./path { Path, is_safe_step, link_count }
import ./spiral { coil_count }

pub const ticks_per_second = 240
pub const tick_seconds = 1.0 / F64(ticks_per_second)
const steps_per_tick = 6
const sliding_attempts = 10
const stopping_attempts = 6

// Node 0 is inside the phone, the coils run from the socket to the plug, and the last node is the
// middle of the receiver's handle.
pub const socket = 1
pub const plug = socket + coil_count
pub const handle = plug + 1

const gravity = 1500.0
const air_drag = 1.7
const inner_drag = 90.0
const top_speed = 2600.0

const plug_mass = 7.0
const handle_mass = 15.0
const receiver_stiffness = 400_000.0

// What acts on the rod from outside during one tick.
pub data Load {
  torque: F64 = 0.0,
  // Where a hand is holding the receiver, if one is.
  hand: Vector? = none,
  // A node that a finger is dragging, and where the finger is.
  finger: (Int, Vector)? = none,
  // How much longer than usual each coil would like to be.
  openings: List<F64> = List.filled(coil_count, 0.0),
}

pub type Rod { pub readonly path: Path, places: List<Vector>, velocities: List<Vector> }
  claim every method { is_safe_step(old @path, @path) }

// A rod that hangs in a half circle from the phone, and comes up to the receiver.
pub fn Rod.new() -> Rod {
  radius = coil_pitch * F64(coil_count) / pi
  var places: List<Vector> = [vector(0.0, -coil_pitch)]
  for i in 0..=coil_count {
    angle = pi * F64(i) / F64(coil_count)

    // A perfectly flat rod would never know which way to buckle.
    depth = 6.0 * angle.sin() * (3.0 * angle).sin()
    places.push(vector(radius * (1.0 - angle.cos()), radius * angle.sin(), depth))
  }

  places[plug].z = 0.0
  places.push(places[plug] - vector(0.0, plug_to_handle))
  path = Path.through(places) else panic("a half circle doesn't touch itself")
  Rod { path, places, velocities: List.filled(link_count + 1, vector(0.0, 0.0)) }
}

pub fn Rod.tick(edit self, load: Load) {
  before = copy @places
  contacts = contact.find(@places)
  var forces = List.filled(link_count + 1, vector(0.0, 0.0))
  for _ in 0..steps_per_tick {
    @gather_forces(load, contacts, edit forces)
    @accelerate(forces, tick_seconds / F64(steps_per_tick))
  }

  @move_path(before)
}

// Links that would come too near slide along each other. If they were only stopped, the same forces
// would propose the same move for ever. Any that can't slide are stopped dead, and the rest may
// still move. If that only makes more trouble, the whole rod waits.
fn Rod.move_path(edit self, before: [Vector]) {
  for attempt in 0..sliding_attempts + stopping_attempts {
    clashes = @path.move_to(@places)
    if clashes.is_empty() { return }
    for (first, second) in clashes {
      if attempt < sliding_attempts {
        @slide(first, second, before)
      } else {
        for node in [first, first + 1, second, second + 1] { @stop(node, before[node]) }
      }
    }
  }

  for node, place in before { @stop(node, place) }
}

// Two links keep to their own sides of a plane between them, and lose only their motion across it.
fn Rod.slide(edit self, first: Int, second: Int, before: [Vector]) {
  near = approach(before[first], before[first + 1], before[second], before[second + 1])
  up = near.between.normalize_or_zero()
  top = max(@places[first].dot(up), @places[first + 1].dot(up))
  bottom = min(@places[second].dot(up), @places[second + 1].dot(up))
  half_gap = path.easy_gap(first, second) / 2.0
  for (node, side) in [(first, -1.0), (first + 1, -1.0), (second, 1.0), (second + 1, 1.0)] {
    clearance = side * (@places[node].dot(up) - (top + bottom) / 2.0)
    if node <= socket or clearance >= half_gap { continue }
    @places[node] += up * (side * (half_gap - clearance))
    if node >= plug { @places[node].z = 0.0 }
    @velocities[node] = (@places[node] - before[node]) / tick_seconds
  }
}

fn Rod.stop(edit self, node: Int, place: Vector) {
  @places[node] = place
  @velocities[node] = vector(0.0, 0.0)
}

fn mass(node: Int) -> F64 {
  if node == handle { handle_mass } else if node == plug { plug_mass } else { 1.0 }
}

fn Rod.accelerate(edit self, forces: [Vector], seconds: F64) {
  for node in socket + 1..=handle {
    acceleration = forces[node] / mass(node) + vector(0.0, gravity) - @velocities[node] * air_drag
    var velocity = limited(@velocities[node] + acceleration * seconds, top_speed)
    if node >= plug { velocity.z = 0.0 }
    @velocities[node] = velocity
    @places[node] += velocity * seconds
  }
}

fn Rod.gather_forces(self, load: Load, contacts: [Contact], edit forces: List<Vector>) {
  forces.fill(vector(0.0, 0.0))
  @spring_back(load, edit forces)
  @bump_into_bodies(edit forces)
  for touch in contacts { touch.push(@places, @velocities, edit forces) }
  if load.hand is some(hand) { @hold(hand, edit forces) }
  if load.finger is some((node, finger)) { @pull_aside(node, finger, edit forces) }
}

// A finger is about five coils wide.
fn Rod.pull_aside(self, middle: Int, finger: Vector, edit forces: List<Vector>) {
  pull =
    limited(vector(finger.x - @places[middle].x, finger.y - @places[middle].y) * 1200.0, 45_000.0)
  for node in max(middle - 2, socket)..=min(middle + 2, plug) {
    forces[node] += pull - @velocities[node] * 30.0
  }
}

fn Rod.spring_back(self, load: Load, edit forces: List<Vector>) {
  var previous = elastic.edge(@places[0], @places[socket])
  for node in socket..=plug {
    edge = elastic.edge(@places[node], @places[node + 1])
    tension = if node == plug {
      receiver_stiffness * (edge.length - plug_to_handle)
    } else {
      elastic.tension(edge.length - coil_pitch - load.openings[node - socket])
    }

    pull = edge.along * tension + (@velocities[node + 1] - @velocities[node]) * inner_drag
    (behind, ahead) = elastic.joint_forces(previous, edge, load.torque)
    forces[node - 1] += behind
    forces[node] += pull - behind - ahead
    forces[node + 1] += ahead - pull
    previous = edge
  }
}

// The first few coils at each end are plugged into a body, and so can't keep away from it.
const plugged_coils = 3

const long_link = 3.0 * coil_pitch

fn Rod.bump_into_bodies(self, edit forces: List<Vector>) {
  receiver = bodies.receiver(@places[plug], @places[handle])
  for node in socket + plugged_coils..=plug {
    if phone.way_out(@places[node], cord_radius) is some(out) {
      forces[node] += out * contact.stiffness
    }
  }

  for node in socket..=plug - plugged_coils {
    out = receiver.way_out(@places[node], cord_radius) else continue
    forces[node] += out * contact.stiffness
    @push_receiver(@places[node], -out * contact.stiffness, edit forces)
  }

  for link in socket + plugged_coils..plug - plugged_coils {
    @bump_long_link(link, receiver, edit forces)
  }

  for end in [receiver.from, @places[handle], receiver.to] {
    out = phone.way_out(end, receiver.radius) else continue
    @push_receiver(end, out * contact.stiffness, edit forces)
  }
}

// A link that's been pulled very long could straddle a body, with a node on each side, and cut
// through it like a cheese wire. So the middle of such a link is pushed out too.
fn Rod.bump_long_link(self, link: Int, receiver: Body, edit forces: List<Vector>) {
  (from, to) = (@places[link], @places[link + 1])
  if (to - from).length_squared() <= long_link * long_link { return }
  middle = from.mix(to, 0.5)
  stiffness = contact.stiffness * ramp((to - from).length(), long_link, long_link + coil_pitch)
  from_phone = (phone.way_out(middle, cord_radius) else vector(0.0, 0.0)) * stiffness
  from_receiver = (receiver.way_out(middle, cord_radius) else vector(0.0, 0.0)) * stiffness
  for node in link..=link + 1 { forces[node] += (from_phone + from_receiver) / 2.0 }
  @push_receiver(middle, -from_receiver, edit forces)
}

// Shares a force between the receiver's two nodes, as a lever would.
fn Rod.push_receiver(self, at: Vector, force: Vector, edit forces: List<Vector>) {
  far_end = @places[plug].mix(@places[handle], 2.0)
  share = 2.0 * share_nearest(@places[plug], far_end, at)
  forces[plug] += force * (1.0 - share)
  forces[handle] += force * share
}

// The hand is strong, but not so strong as to crush the cord, and the wrist likes to be upright.
fn Rod.hold(self, hand: Vector, edit forces: List<Vector>) {
  forces[handle] += limited(
    (hand - @places[handle]) * 80_000.0 - @velocities[handle] * 1500.0,
    800_000.0,
  )

  down = (@places[plug] - @places[handle]) / plug_to_handle
  clockwise = vector(-down.y, down.x)
  swing = (@velocities[plug] - @velocities[handle]).dot(clockwise)
  wrist = clockwise * (-110_000.0 * tilt(@places[plug], @places[handle]) - 160.0 * swing)
  forces[plug] += wrist
  forces[handle] -= wrist
}

// How far the receiver leans clockwise from upright. One that's upside down counts as clockwise,
// so that it's turned back with its plug toward the phone.
pub fn tilt(plug_at: Vector, handle_at: Vector) -> F64 {
  angle = (handle_at.x - plug_at.x).atan2(plug_at.y - handle_at.y)
  if angle < -pi / 2.0 { angle + 2.0 * pi } else { angle }
}
