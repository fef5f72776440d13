import ./fixtures { twirls, wound }

fn twirled(turns: Int, take winding: Winding = Winding()) -> Winding {
  for handedness in twirls(turns) { winding.twirl(handedness) }
  winding.spin(winding.lag())
  winding
}

test "turns go in as twist" {
  expect twirled(3).tally() == Tally { total: 30, twist: 30, braids: 0, reversed: 0 }
  expect twirled(-2).is_held_at(-2)
}

test "reversing wire and twirling winds a cord just as laying it that way does" {
  (turns, gold) = (each(-8..=4), each([(0, 24), (130, 154)], [(100, 108), (200, 212)]))
  var winding = Winding()
  for (from, to) in gold {
    for piece in from..to { winding.wind(piece, :left) }
  }

  expect twirled(turns, winding) == wound(turns, gold) and twirled(turns) == wound(turns)
}

test "a braid takes its turns from the twist" {
  var winding = twirled(5)
  winding.braid_to(one_turn * 7 / 2)
  expect winding.tally() == Tally { total: 50, twist: 15, braids: 35, reversed: 0 }
}

test "a reversed coil holds two turns to the left" {
  var winding = twirled(-5)
  for piece in 100..112 { winding.wind(piece, :left) }
  expect winding.tally() == Tally { total: -50, twist: -30, braids: 0, reversed: -20 }
}

test "the cord takes twelve turns either way, and more once coils have reversed" {
  expect twirled(20).is_held_at(12)
  var winding = twirled(-20)
  expect winding.is_held_at(-12) and winding.can_twirl(:right)
  for piece in 0..6 { winding.wind(piece, :left) }
  expect winding.can_twirl(:left)
}

test "a held receiver can't spin, and a hanging one can't be twirled" {
  var winding = twirled(4)
  winding.spin(-one_turn)
  expect winding.is_held_at(4)
  winding.let_hang()
  winding.twirl(:right)
  winding.spin(-one_turn)
  expect winding.grip == :hanging and winding.tally().total == 30
}

test "the receiver is picked up at the nearest turn" {
  for (angle_in_tenths, turns) in [(-16, -2), (-14, -1), (4, 0), (6, 1)] {
    var winding = Winding()
    winding.let_hang()
    winding.spin(angle_in_tenths * one_tenth)
    winding.pick_up()
    expect winding.grip == :held(turns)
  }
}

test "reversed coils are counted to the nearest tenth, and halves go up" {
  (pieces, coils_in_tenths) = each((0, 0), (1, 1), (3, 3), (4, 3), (9, 8), (12, 10), (959, 799))
  var winding = Winding()
  for piece in 0..pieces { winding.wind(piece, :left) }
  expect winding.reversed_coils() == coils_in_tenths
}
