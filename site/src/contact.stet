// Strands that touch push each other away. This is what makes a braid look right. It isn't what
// keeps the cord from passing through itself, which is path.stet's job.
import ./geometry { Vector, approach }

pub const cord_radius = 15.0

pub const stiffness = 90_000.0
const friction = 25.0

// Links that are this near to touching may touch before contacts are next looked for.
const lookahead = 8.0

// A point on each of two links, which push apart when they're nearer than `reach`.
pub data Contact { first: Size, along_first: F64, second: Size, along_second: F64, reach: F64 }

// Looks among the coils, and leaves out the links inside the phone and the receiver.
pub fn find(places: [Vector]) -> List<Contact> {
  middles = List.filled_by(places.size - 1, i => places[i].mix(places[i + 1], 0.5))
  halves = List.filled_by(places.size - 1, i => (places[i + 1] - places[i]).length() / 2.0)
  var contacts = List<Contact>()
  for second in 4..places.size - 2 {
    for first in 1..second - 2 {
      reach = min(F64(second - first - 1) * 6.0, 2.0 * cord_radius)
      within = reach + lookahead + halves[first] + halves[second]
      if (middles[second] - middles[first]).length_squared() > within * within { continue }
      near = approach(places[first], places[first + 1], places[second], places[second + 1])
      if near.between.length() > reach + lookahead { continue }
      (along_first, along_second) = (near.along_first, near.along_second)
      contacts.push(Contact { first, along_first, second, along_second, reach })
    }
  }

  contacts
}

// The second point's place or velocity, less the first's.
fn Contact.across(self, values: [Vector]) -> Vector {
  values[@second].mix(values[@second + 1], @along_second)
    - values[@first].mix(values[@first + 1], @along_first)
}

pub fn Contact.push(self, places: [Vector], velocities: [Vector], edit forces: List<Vector>) {
  between = @across(places)
  if between.length_squared() >= @reach * @reach { return }
  distance = between.length()
  force = between * (stiffness * (@reach - distance) / distance) - @across(velocities) * friction
  forces[@first] -= force * (1.0 - @along_first)
  forces[@first + 1] -= force * @along_first
  forces[@second] += force * (1.0 - @along_second)
  forces[@second + 1] += force * @along_second
}
