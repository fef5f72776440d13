// Which way the cord is wound along its length, and where that changes.
//
// The wire is cut into short pieces, and each goes a twelfth of a turn round the middle of the
// cord, to the left or to the right. Kinks aren't stored. They're read off the pieces.
import ./geometry { ramp }

pub const coil_count = 80
pub const pieces_per_coil = 12
pub const piece_count = coil_count * pieces_per_coil

// Which way wire is wound, or the receiver is twirled.
pub type Handedness = left | right
pub type Piece = Int where 0 <= it < piece_count

// How each piece is wound, from the phone to the receiver.
pub type Spiral { pub readonly pieces: List<Handedness> }
  claim @pieces.size == piece_count

// The pieces `from..to`, which are all wound the same way.
pub data Stretch { from: Int, to: Int, handedness: Handedness }

pub fn Stretch.size(self) -> Int { @to - @from }

// A stretch has a kink at each of its ends, unless that's an end of the cord.
pub fn Stretch.starts_at_kink(self) -> Bool { @from > 0 }
pub fn Stretch.ends_at_kink(self) -> Bool { @to < piece_count }

// A cord leaves the factory right-handed.
pub fn Spiral.new() -> Spiral {
  claim result.reversed_pieces() == 0

  Spiral { pieces: List.filled(piece_count, Handedness.right) }
}

// A run of whole coils, which are numbered from 1 at the phone.
pub data Coils { first: Int, last: Int }

pub fn Spiral.reversed_at(runs: [Coils]) -> Spiral {
  Spiral {
    pieces: List.filled_by(piece_count, piece => {
      coil = piece / pieces_per_coil + 1
      if runs.any(run => run.first <= coil <= run.last) { Handedness.left } else { :right }
    }),
  }
}

pub fn Spiral.reversed_pieces(self) -> Size { @pieces.count(handedness => handedness == :left) }

pub fn Spiral.wind(edit self, piece: Piece, handedness: Handedness) {
  claim @pieces[piece] == handedness
  claim every other in 0..piece_count { other == piece or @pieces[other] == old @pieces[other] }

  @pieces[piece] = handedness
}

// A left-handed stretch meets a right-handed one at this bead.
pub spec fn Spiral.changes_handedness_at(self, bead: Int) -> Bool {
  0 < bead < piece_count and @pieces[bead - 1] != @pieces[bead]
}

// Each kink is given as the piece that follows it.
pub fn Spiral.kinks(self) -> List<Int> {
  // A kink is marked only where a left-handed stretch meets a right-handed one.
  claim every kink in result {
    0 < kink < piece_count and @pieces[kink - 1] != @pieces[kink]
  }

  // Every such place is marked, and none is marked twice.
  claim every at in 1..piece_count { @pieces[at - 1] == @pieces[at] or result.has(at) }
  claim every i in 1..result.size { result[i - 1] < result[i] }

  var kinks = List<Int>()
  for at in 1..piece_count {
    if @pieces[at - 1] != @pieces[at] { kinks.push(at) }
  }

  kinks
}

// How much each bead, where two pieces meet, is disturbed by a kink. It's 1 at the kink, and has
// faded to 0 a coil and a half away.
pub fn Spiral.kinkiness(self) -> List<F64> {
  var near = List.filled(piece_count + 1, 0.0)
  for kink in @kinks() {
    for bead in max(kink - 18, 0)..=min(kink + 18, piece_count) {
      near[bead] = max(near[bead], ramp(F64((bead - kink).abs()), 18.0, 0.0))
    }
  }

  near
}

// The longest stretch that has this piece in it.
pub fn Spiral.stretch_at(self, piece: Piece) -> Stretch {
  claim 0 <= result.from <= piece < result.to <= piece_count
  claim every at in result.from..result.to { @pieces[at] == result.handedness }
  claim result.from == 0 or @pieces[result.from - 1] != result.handedness
  claim result.to == piece_count or @pieces[result.to] != result.handedness

  handedness = @pieces[piece]
  var from: Int = piece, to: Int = piece + 1
  while from > 0 and @pieces[from - 1] == handedness { from -= 1 }
  while to < piece_count and @pieces[to] == handedness { to += 1 }

  Stretch { from, to, handedness }
}

pub fn Spiral.stretches(self) -> List<Stretch> { ([0] + @kinks()).map(start => @stretch_at(start)) }
