import ./fixtures { wound }

fn pulled(take winding: Winding) -> Winding {
  for _ in 0..200 { give_way(edit winding, 400) }
  winding
}

fn pushed(take winding: Winding, kink: Int, way: Way, pieces: Int) -> Winding {
  var at = kink
  for _ in 0..pieces { at = push(edit winding, at, way) }
  winding
}

test "six turns to the left become three reversed coils, and no twist" {
  winding = pulled(wound(-6))
  expect winding.spiral.kinks() == [382, 418] and winding.twist == 0
}

test "a cord with no turns in it kinks a little, at the price of twist to the right" {
  winding = pulled(wound(0))
  expect winding.spiral.kinks() == [391, 409] and winding.twist == 3 * one_turn
}

test "a cord that's twirled to the right doesn't kink, and enough of that undoes a kink" {
  expect pulled(wound(1)).spiral.kinks().is_empty()
  expect pulled(wound(4, [(100, 124)])).spiral.kinks().is_empty()
}

test "a second pull makes more kinks only if there's twist to use up" {
  expect pulled(wound(-4, [(100, 124)])).spiral.kinks() == [100, 124]
  expect pulled(wound(-8, [(100, 124)])).spiral.kinks() == [100, 124, 388, 412]
}

test "a sliver springs back, and a whole reversed coil stays" {
  var winding = wound(0, [(100, 108), (200, 212)])
  for _ in 0..30 { spring_back(edit winding) }
  expect winding.spiral.kinks() == [200, 212]
}

test "either kink of a pair takes the other along, and the twist doesn't change" {
  kink = each(100, 124)
  ahead = pushed(wound(-4, [(100, 124)]), kink, :to_receiver, 50)
  expect ahead.spiral.kinks() == [150, 174] and ahead.twist == 0
  expect pushed(ahead, kink + 50, :to_phone, 60).spiral.kinks() == [90, 114]
}

test "chasing a stretch off the end gives its turns back as twist" {
  winding = pushed(wound(-4, [(100, 124)]), 124, :to_phone, 124)
  expect winding.spiral.kinks().is_empty() and winding.twist == -4 * one_turn
}

test "two stretches that are pushed together become one" {
  winding = pushed(wound(-8, [(100, 124), (130, 154)]), 100, :to_receiver, 6)
  expect winding.spiral.kinks() == [106, 154]
}

test "a lone kink reverses more of the cord, until the strain stops it" {
  winding = pushed(wound(-4, [(0, 24)]), 24, :to_receiver, 500)
  expect winding.spiral.kinks() == [96] and winding.strain() == 12 * one_turn
  expect pushed(winding, 96, :to_phone, 6).spiral.kinks() == [90]
}

test "the weak spot visits every piece of the middle half, and no other" {
  var spots: List<Int> = [480]
  for i in 1..480 { spots.push(next_weak_spot(spots[i - 1])) }
  expect spots[..4] == [480, 293, 586, 399]
  expect spots.sorted() == List.filled_by(480, i => 240 + i)
}
