// What the tests of a cord without a page share.
import ./cord { Cord }
import ./spiral { Handedness, Spiral }
import ./winding { Winding }

// This is in ticks.
pub const second = 240

// The twirls that put in this many turns. They're to the left if it's negative.
pub fn twirls(turns: Int) -> List<Handedness> {
  List.filled(turns.abs(), if turns > 0 { Handedness.right } else { :left })
}

pub fn twirl(edit cord: Cord, turns: Int) {
  for handedness in twirls(turns) { cord.twirl(handedness) }
}

// Each run is of pieces, and leaves out its end.
pub fn with_gold(runs: [(Int, Int)]) -> Spiral {
  var spiral = Spiral()
  for (from, to) in runs {
    for piece in from..to { spiral.wind(piece, :left) }
  }

  spiral
}

pub fn wound(turns: Int, gold: [(Int, Int)] = []) -> Winding {
  Winding.holding(turns, with_gold(gold))
}
