import ./fixtures { with_gold }

test "a new cord is one right-handed stretch, with no kinks" {
  expect Spiral().kinks().is_empty()
  expect Spiral().stretches() == [Stretch { from: 0, to: 960, handedness: :right }]
}

test "a reversed stretch in the middle has a kink at each end" {
  spiral = with_gold([(100, 130)])
  expect spiral.kinks() == [100, 130]
  expect spiral.stretches().map(stretch => stretch.size()) == [100, 30, 830]
  expect spiral.stretch_at(129) == Stretch { from: 100, to: 130, handedness: :left }
}

test "the ends of the cord aren't kinks" {
  expect with_gold([(0, 30)]).kinks() == [30]
  expect with_gold([(700, 960)]).kinks() == [700]
  expect with_gold([(0, 960)]).kinks().is_empty()
}

test "the stretches cover the cord, and alternate" (pieces: List<Piece>) {
  var spiral = Spiral()
  for piece in pieces { spiral.wind(piece, :left) }
  stretches = spiral.stretches()
  expect stretches.sum(stretch => stretch.size()) == piece_count
  for i in 1..stretches.size {
    expect stretches[i - 1].handedness != stretches[i].handedness
  }
}
