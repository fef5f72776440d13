// A rod that starts and ends flat, with a crooked middle.
fn crooked() -> List<Vector> {
  [
    vector(0.0, -10.0),
    vector(0.0, 0.0),
    vector(3.0, 9.0, 4.0),
    vector(11.0, 14.0, 1.0),
    vector(19.0, 10.0, -4.0),
    vector(24.0, 3.0),
    vector(25.0, -8.0),
  ]
}

fn bending_energy(places: [Vector]) -> F64 {
  links = edges(places)
  var energy = 0.0
  for i in 1..links.size {
    angle = links[i - 1].along.dot(links[i].along).acos()
    energy += bend_stiffness * 2.0 * (angle / 2.0).tan().powi(2)
    energy += bend_stiffness * jamming * max(jams_at - angle.cos(), 0.0).powi(2) / 2.0
  }

  energy
}

test "a joint's forces are the slope of the energy, in which braiding relieves torque" {
  held_torque = 900_000.0
  links = edges(crooked())
  (_, from_before) = joint_forces(links[1], links[2], held_torque)
  (back, ahead) = joint_forces(links[2], links[3], held_torque)
  (from_after, _) = joint_forces(links[3], links[4], held_torque)
  force = from_before - back - ahead + from_after

  for nudge in [vector(1e-6, 0.0), vector(0.0, 1e-6), vector(0.0, 0.0, 1e-6)] {
    var moved = crooked()
    moved[3] += nudge
    relieved = held_torque * tau * (braids(moved, 0.0) - braids(crooked(), 0.0))
    work = bending_energy(crooked()) - bending_energy(moved) + relieved
    expect (work - force.dot(nudge)).abs() < 1e-5
  }
}

test "a flat rod has no braids, beyond the whole turns that it had" {
  flat = crooked().map(place => vector(place.x, place.y))
  expect braids(flat, 0.3) == 0.0 and braids(flat, -2.8) == -3.0
}
