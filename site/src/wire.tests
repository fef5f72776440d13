import ./cord { together }
import ./fixtures { twirl }
import ./measure
import ./path { Path, link_count }
import ./tangles

test "a new cord is 80 right-handed coils, from the socket to the plug" {
  wire = beads(Cord())
  expect measure.linking_number(Cord()) == 80.0
  expect every at in 0..piece_count { measure.is_right_handed(wire, at) }
  expect wire[0].center == geometry.vector(0.0, 0.0)
  expect wire[piece_count].center == Cord().rod.path.place(plug)
}

test "the turns that were put in can be counted in the picture as it braids" {
  turns = each(-9, 5)
  var cord = Cord()
  twirl(edit cord, turns)
  cord.run(900)
  cord.carry_to(together)
  for _ in 0..10 {
    cord.run(50)
    wire = beads(cord)
    expect measure.linking_number(cord) == F64(80 + turns)
    measure.expect_clear(wire)
  }
}

test "the wire changes its handedness at each kink and nowhere else, and keeps its turns" {
  var cord = Cord()
  for _ in 0..8 { cord.twirl(:left) }
  cord.run(900)
  for place in [geometry.spot(3000.0, 0.0), together] {
    cord.carry_to(place)
    cord.run(900)
    wire = beads(cord)
    expect cord.winding.spiral.kinks().size == 2
    expect measure.changes_of_handedness(wire) == cord.winding.spiral.kinks()
    expect measure.linking_number(cord) == 72.0
  }
}

test "a cord that's wound tight round the receiver keeps its turns when a kink is left on the bend" {
  var cord = Cord()
  tangles.swing(edit cord, 3)
  cord.carry_to(geometry.spot(3000.0, 0.0))
  cord.run(1200)
  tangles.lead_last_kink_to(edit cord, 772)
  cord.run(480)
  expect cord.winding.is_held_at(0) and measure.linking_number(cord) == 80.0
  expect cord.is_wound_round_receiver()
}

test "even a sliver of a reversed stretch is drawn reversed, however twisted the cord is" {
  var twisted = Winding()
  for piece in 435..435 + each(1, 3, 20) { twisted.wind(piece, :left) }
  turns = turns_along(twisted.spiral, each(-16.0, 0.0, 16.0))
  for piece, handedness in twisted.spiral.pieces {
    expect (turns[piece + 1] > turns[piece]) == (handedness == :right)
  }
}

// A loop that crosses itself at about the 10th coil and the 70th, with this much between the
// strands.
fn crossed(depth: F64) -> List<Vector> {
  places = List.filled_by(link_count + 1, i => {
    t = (F64(i) - 41.0) / 30.0
    geometry.vector(200.0 * (t * t * t - t), -200.0 * t * t, depth * t / 2.0)
  })

  (Path.through(places) else panic("it's too crowded")).places()
}

type Shift = Int where -12 <= it <= 12

test "two kinks don't overlap, even where their strands are as near as the path allows" (
  first: Shift,
  second: Shift,
  twist: u16,
) {
  var pressed = Winding()
  for piece in 120 + first..150 { pressed.wind(piece, :left) }
  for piece in 810..840 + second { pressed.wind(piece, :left) }
  pressed.braid_to(2 * Int(twist))
  wire = wound_round(crossed(20.7), pressed, 1.0)
  measure.expect_clear(wire)
  expect measure.changes_of_handedness(wire) == pressed.spiral.kinks()
}

test "coils give only where another strand presses on them, and no more than they have to" {
  radii =
    wound_round(crossed(20.7), Winding(), 1.0).map(bead => (bead.place - bead.center).length())
  expect 6.0 < radii[120] < 7.0 and 6.0 < radii[840] < 7.0
  expect radii[20..60].all(radius => radius > 9.9) and radii[200..760].all(radius => radius > 9.5)
}

// A hairpin that a finger has crushed, as it was for a tick of rough play. It bends unevenly.
fn crushed() -> List<Vector> {
  bends = [41.0, 1.0, 42.0, 44.0, 5.0, 41.0]
  var places: List<Vector> = [geometry.vector(0.0, 0.0)], heading = 0.0
  for link in 0..link_count {
    heading += (bends.get(link - 40) else 0.0) * tau / 360.0
    length = if 39 <= link < 47 { 8.0 } else { 11.0 }
    places.push(places[link] + geometry.vector(heading.cos(), heading.sin()) * length)
  }

  places
}

test "the coils inside a crushed bend don't meet, however they're turned" {
  var twisted = Winding()
  twisted.braid_to(each(-24..=24) * 10_000)
  measure.expect_clear(wound_round(crushed(), twisted, 1.0))
}

test "the coils by the socket don't meet when the cord is rammed against the phone" {
  var places: List<Vector> = [
    (0.0, -11.0, 0.0), (0.0, 0.0, 0.0), (-2.4, 3.9, 1.2), (-3.1, 8.6, 2.0), (4.7, 11.6, -0.1),
    (14.8, 8.3, -4.3), (23.1, 3.0, -7.9), (33.3, 0.5, -13.7),
  ].map(((x, y, z)) => geometry.vector(x, y, z))
  while places.size <= link_count {
    places.push(places[places.size - 1] + geometry.vector(11.0, 0.0))
  }

  var twisted = Winding()
  twisted.braid_to(each(-12..=12) * 120_000)
  measure.expect_clear(wound_round(places, twisted, 1.0))
}
