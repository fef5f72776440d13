import ./cord { together }
import ./measure

test "a new cord is 80 right-handed coils, from the socket to the plug" {
  wire = beads(Cord())
  expect measure.linking_number(Cord()) == 80.0
  expect every at in 0..piece_count { measure.is_right_handed(wire, at) }
  expect wire[0].center == geometry.vector(0.0, 0.0)
  expect wire[piece_count].center == Cord().rod.path.place(plug)
}

test "the turns that were put in can be counted in the picture as it braids" {
  turns = each(-9, 5)
  var cord = Cord()
  for _ in 0..turns.abs() {
    cord.twirl(if turns > 0 { :right } else { :left })
  }

  cord.run(900)
  cord.carry_to(together)
  for _ in 0..10 {
    cord.run(50)
    wire = beads(cord)
    expect measure.linking_number(cord) == F64(80 + turns)
    expect measure.closest_pass(wire) > 2.0
  }
}
