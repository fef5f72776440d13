// The ledger of turns. Every turn that's put in at the receiver is somewhere in the cord: as twist,
// as braids (along with any looser loops), or in coils that have been reversed.
//
// Amounts are whole numbers, so that nothing leaks away by rounding. Right-handed is positive.
import ./spiral { Handedness, Piece, Spiral, pieces_per_coil }

pub const one_turn = 120_000

// A piece that went a twelfth of a turn to the right now goes a twelfth to the left.
const per_reversed_piece = 2 * one_turn / pieces_per_coil

// The cord won't take more twist and braids than this from a hand.
pub const most_strain = 12 * one_turn

// A hand holds the receiver at a whole number of turns.
pub type Grip = held(turns: Int) | hanging

pub type Winding {
  pub readonly grip: Grip,
  // How far the receiver has turned. It takes a moment to catch up with the grip.
  pub readonly turned: Int,
  pub readonly twist: Int,
  pub readonly braids: Int,
  pub readonly spiral: Spiral,
}
  claim @turned == @twist + @braids - @spiral.reversed_pieces() * per_reversed_piece

pub fn Winding.new() -> Winding {
  claim result.is_held_at(0)

  Winding { grip: :held(0), turned: 0, twist: 0, braids: 0, spiral: Spiral() }
}

// A cord that's held at these turns. What its reversed coils don't hold is twist.
pub fn Winding.holding(turns: Int, take spiral: Spiral) -> Winding {
  claim result.is_held_at(turns) and result.spiral == spiral

  turned = turns * one_turn
  twist = turned + Int(spiral.reversed_pieces()) * per_reversed_piece
  Winding { grip: :held(turns), turned, twist, braids: 0, spiral }
}

// Whether the receiver is held, and has come to rest at this many turns.
pub fn Winding.is_held_at(self, turns: Int) -> Bool {
  claim result == (@grip == :held(turns) and @turned == turns * one_turn)

  @grip == :held(turns) and @turned % one_turn == 0 and @turned / one_turn == turns
}

pub fn Winding.is_as_new(self) -> Bool { @is_held_at(0) and @spiral.reversed_pieces() == 0 }

// What's in the cord and trying to get out. Reversed coils are at ease, and don't count.
pub fn Winding.strain(self) -> Int { @twist + @braids }

// The cord has moved into a shape with this many turns of braids, and its twist makes up the
// difference.
pub fn Winding.braid_to(edit self, braids: Int) {
  claim @braids == braids
  claim @grip == old @grip and @turned == old @turned and @spiral == old @spiral

  @twist -= braids - @braids
  @braids = braids
}

// Winds one piece of the spiral this way, and the twist makes up the difference.
pub fn Winding.wind(edit self, piece: Piece, handedness: Handedness) {
  claim @spiral.pieces[piece] == handedness
  claim @grip == old @grip and @turned == old @turned and @braids == old @braids

  if @spiral.pieces[piece] == handedness { return }
  @spiral.wind(piece, handedness)
  @twist += if handedness == :left { per_reversed_piece } else { -per_reversed_piece }
}

// Whether the cord can take one more turn this way, on top of those that are on their way in.
pub fn Winding.can_twirl(self, handedness: Handedness) -> Bool {
  // A twirl is refused only if the receiver is hanging, or if it would pass the twelfth turn.
  claim if @grip is :held(turns) {
    wanted = turns * one_turn + @spiral.reversed_pieces() * per_reversed_piece
    result == ((if handedness == :right { wanted } else { -wanted }) <= 11 * one_turn)
  } else {
    not result
  }

  :held(turns) = @grip else return false
  strain = @strain() + turns * one_turn - @turned
  if handedness == :right {
    strain + one_turn <= most_strain
  } else {
    strain - one_turn >= -most_strain
  }
}

pub fn Winding.twirl(edit self, handedness: Handedness) {
  claim if not (old self).can_twirl(handedness) { identical(self, old self) }
  claim if (old self).can_twirl(handedness) and old @grip is :held(turns) {
    @grip == :held(if handedness == :right { turns + 1 } else { turns - 1 })
  }

  if @can_twirl(handedness) and @grip is :held(turns) {
    @grip = :held(if handedness == :right { turns + 1 } else { turns - 1 })
  }
}

// Turns the receiver. One that's held stops where the grip wants it, and goes no other way.
pub fn Winding.spin(edit self, angle: Int) {
  claim @grip == old @grip and @braids == old @braids and @spiral == old @spiral
  claim if @grip == :hanging { @turned == old @turned + angle }
  claim if @grip is :held(turns) {
    min(old @turned, turns * one_turn) <= @turned <= max(old @turned, turns * one_turn)
  }

  allowed = match @grip {
    :hanging => angle
    :held(_) => angle.clamp(min(@lag(), 0), max(@lag(), 0))
  }

  @turned += allowed
  @twist += allowed
}

// How far the receiver still has to turn to catch up with the grip.
pub fn Winding.lag(self) -> Int {
  if @grip is :held(turns) { turns * one_turn - @turned } else { 0 }
}

pub fn Winding.let_hang(edit self) {
  claim identical(self, Winding { ..old self, grip: :hanging })

  @grip = :hanging
}

// The hand takes the receiver at the nearest whole turn.
pub fn Winding.pick_up(edit self) {
  claim @grip is :held(_) and @turned == old @turned
  claim @grip == old @grip or old @grip == :hanging
  claim if old @grip == :hanging and @grip is :held(turns) {
    (turns * one_turn - @turned).abs() <= one_turn / 2
  }

  if @grip == :hanging { @grip = :held((@turned + one_turn / 2).floor_div(one_turn)) }
}

// Whether the cord can take the twist of being wound as it was earlier, at the turns that it has
// now.
pub fn Winding.can_restore(self, earlier: Winding) -> Bool {
  // Only turns that have come or gone since can stand in the way, and only in a held cord.
  claim if @grip == :hanging or @grip == earlier.grip { result }

  // It's refused just when the cord would be left with over twelve turns, and more than it had.
  claim if @grip is :held(turns) {
    had = earlier.twist + earlier.braids + earlier.lag()
    left = turns * one_turn + earlier.spiral.reversed_pieces() * per_reversed_piece
    result == (left.abs() <= 12 * one_turn or left.abs() <= had.abs())
  }

  :held(turns) = @grip else return true
  strain = turns * one_turn + Int(earlier.spiral.reversed_pieces()) * per_reversed_piece
  strain.abs() <= max(most_strain, (earlier.strain() + earlier.lag()).abs())
}

// Winds the spiral as it was earlier. A hanging receiver is turned back too. A held one can't be,
// so the twist makes up for any turns that have come or gone since.
pub fn Winding.restore(edit self, earlier: Winding) {
  claim @spiral == earlier.spiral and @grip == old @grip and @braids == old @braids
  claim @turned == if @grip == :hanging { earlier.turned } else { old @turned }
  claim @strain() == earlier.strain() + @turned - earlier.turned

  if @grip == :hanging { @turned = earlier.turned }
  @spiral = earlier.spiral
  @twist = earlier.strain() + @turned - earlier.turned - @braids
}

// The ledger as the page shows it, in tenths of a turn.
pub data Tally { total: Int, twist: Int, braids: Int, reversed: Int }

const one_tenth = one_turn / 10

fn tenths(amount: Int) -> Int { (amount + one_tenth / 2).floor_div(one_tenth) }

pub fn Winding.tally(self) -> Tally {
  // The figures add up exactly, though each is rounded.
  claim result.total == result.twist + result.braids + result.reversed
  claim if @grip is :held(turns) and @is_held_at(turns) { result.total == 10 * turns }
  claim (result.total * one_tenth - @turned).abs() <= one_tenth / 2
  claim (result.braids * one_tenth - @braids).abs() <= one_tenth / 2
  claim (result.twist * one_tenth - @twist).abs() <= 3 * one_tenth / 2

  total = tenths(@turned)
  braids = tenths(@braids)
  reversed = tenths(-Int(@spiral.reversed_pieces()) * per_reversed_piece)
  Tally { total, twist: total - braids - reversed, braids, reversed }
}

// How many coils are reversed, in tenths of a coil.
pub fn Winding.reversed_coils(self) -> Int {
  // It's the nearest tenth, and halves go up.
  claim -pieces_per_coil
    < 2 * (result * pieces_per_coil - 10 * @spiral.reversed_pieces())
    <= pieces_per_coil

  // No reversed wire goes uncounted, and at two turns a coil the count agrees with the figure.
  claim (result > 0) == (@spiral.reversed_pieces() > 0)
  claim (2 * result + @tally().reversed).abs() <= 1

  (10 * Int(@spiral.reversed_pieces()) + pieces_per_coil / 2) / pieces_per_coil
}
