import ../cord { Cord, together }

test "every piece of a braid is painted once, from the back to the front, with a break at a kink" {
  var braided = Cord()
  for _ in 0..6 { braided.twirl(:right) }
  braided.carry_to(together)
  braided.run(900)
  beads = wire.beads(braided)
  arcs = arcs_of(beads, [301])

  along = arcs.sorted_by(arc => arc.first)
  expect along[0].first == 0 and along[along.size - 1].last == 960
  expect every i in 1..along.size { along[i].first == along[i - 1].last }
  expect along.any(arc => arc.first == 301)

  // The wall is toward +z.
  depths = arcs.map(arc => beads[(arc.first + arc.last) / 2].place.z)
  expect depths == depths.sorted().reversed()
}
