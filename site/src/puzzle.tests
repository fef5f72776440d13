import ./fixtures { second, wound }

test "each puzzle starts held where a new cord is, with its own turns and reversed coils" {
  // The kinks are in coils from the phone.
  starts: List<(Int, Int, List<Int>)> = [
    (-6, 3, [38, 41]),
    (-4, 5, [19, 21, 49, 52]),
    (0, 1, [1]),
    (-12, 6, [14, 16, 39, 41, 64, 66]),
    (-24, 12, [12]),
    (-20, 10, [20, 25, 55, 60]),
    (0, 0, []),
    (-6, 3, [3]),
  ]

  expect Puzzle.all.size == starts.size
  for i, (turns, reversed, kinks) in starts {
    start = Puzzle.all[i].cord()
    expect start.winding.is_held_at(turns)
      and start.winding.spiral.reversed_pieces() == 12 * reversed
    expect start.winding.spiral.kinks() == kinks.map(coil => 12 * coil)
    expect start.rod.path == Cord().rod.path and start.hand_target == Cord().hand_target
  }
}

test "only two puzzles have twirls, and only two may hang" {
  expect Puzzle.all.map(puzzle => puzzle.twirls) == [0, 4, 0, 0, 0, 0, 5, 0]
  expect Puzzle.all.filter(puzzle => puzzle.can_hang).map(puzzle => puzzle.number()) == [5, 8]
}

test "a puzzle's cord that's left alone keeps its kinks, and never meets its goal" {
  set_time_limit(120s)
  puzzle = Puzzle.all[each(0..8)]
  var left = puzzle.cord()
  for _ in 0..20 * second {
    left.tick()
    expect not puzzle.is_met_by(left.winding)
  }

  expect left.winding.spiral == puzzle.cord().winding.spiral
}

test "only the numbers 1 to 8 name a puzzle" {
  expect numbered("1") == :hidden_braid and numbered("8") == :inside_out
  expect numbered(each("", "0", "9", "x", "-1", "+3", "03", "3.0", " 3", "33")) is none
}

test "each goal is met right at its edge, and not one piece short of it" {
  for puzzle in [Puzzle.office_phone, :too_tight] {
    expect puzzle.is_met_by(wound(0, []))
    expect not puzzle.is_met_by(wound(1, [])) and not puzzle.is_met_by(wound(0, [(0, 1)]))
  }

  expect Puzzle.round_them_up.is_met_by(wound(-12, [(100, 172)]))
  expect Puzzle.round_them_up.is_met_by(wound(-12, [(0, 36), (924, 960)]))
  expect not Puzzle.round_them_up.is_met_by(wound(-12, [(100, 171)]))
  expect not Puzzle.round_them_up.is_met_by(wound(-12, [(0, 72)]))
  expect not Puzzle.round_them_up.is_met_by(wound(-12, [(0, 36), (100, 136)]))

  expect Puzzle.gold_tips.is_met_by(wound(-20, [(0, 1), (959, 960)]))
  expect not Puzzle.gold_tips.is_met_by(wound(-20, [(1, 60), (900, 960)]))
  expect not Puzzle.gold_tips.is_met_by(wound(-20, [(0, 60), (900, 959)]))

  expect Puzzle.twins.is_met_by(wound(0, [(1, 9), (20, 29)]))
  expect Puzzle.twins.is_met_by(wound(0, [(0, 9), (20, 29), (40, 49)]))
  expect not Puzzle.twins.is_met_by(wound(0, [(0, 9), (20, 29)]))

  expect Puzzle.inside_out.is_met_by(wound(-160, [(0, 960)]))
  expect not Puzzle.inside_out.is_met_by(wound(-160, [(0, 959)]))
}

test "a braid counts just when the ledger shows 3.0 of its own handedness" {
  (puzzle, sign) = each((Puzzle.hidden_braid, -1), (Puzzle.from_nothing, 1))
  for (hundredths, is_met) in [(294, false), (296, true), (500, true), (-500, false)] {
    var braided = Winding()
    braided.braid_to(sign * hundredths * one_turn / 100)
    expect puzzle.is_met_by(braided) == is_met
  }
}
