import ./cord { together }
import ./measure
import ./winding

test "a new cord is 80 right-handed coils, from the socket to the plug" {
  wire = beads(Cord())
  expect measure.linking_number(Cord()) == 80.0
  expect every at in 0..piece_count { measure.is_right_handed(wire, at) }
  expect wire[0].center == geometry.vector(0.0, 0.0)
  expect wire[piece_count].center == Cord().rod.path.place(plug)
}

test "the turns that were put in can be counted in the picture as it braids" {
  turns = each(-9, 5)
  var cord = Cord()
  for _ in 0..turns.abs() {
    cord.twirl(if turns > 0 { :right } else { :left })
  }

  cord.run(900)
  cord.carry_to(together)
  for _ in 0..10 {
    cord.run(50)
    wire = beads(cord)
    expect measure.linking_number(cord) == F64(80 + turns)
    expect measure.closest_pass(wire) > 2.0
  }
}

test "the wire changes its hand at each kink and nowhere else, and keeps its turns" {
  var cord = Cord()
  for _ in 0..8 { cord.twirl(:left) }
  cord.run(900)
  for place in [geometry.spot(3000.0, 0.0), together] {
    cord.carry_to(place)
    cord.run(900)
    wire = beads(cord)
    expect cord.winding.spiral.kinks().size == 2
    expect measure.changes_of_hand(wire) == cord.winding.spiral.kinks()
    expect measure.linking_number(cord) == 72.0
  }
}

test "even a sliver of a reversed stretch is drawn reversed, however twisted the cord is" {
  var twisted = winding.Winding()
  for piece in 435..435 + each(1, 3, 20) { twisted.wind(piece, :left) }
  turns = turns_along(twisted.spiral, each(-16.0, 0.0, 16.0))
  for piece, hand in twisted.spiral.hands {
    expect (turns[piece + 1] > turns[piece]) == (hand == :right)
  }
}
