// The eight puzzles: the cord that each starts with, its limits, and its goal.
import ./cord { Cord }
import ./spiral { Coils, Spiral, piece_count, pieces_per_coil }
import ./winding { Winding, one_turn }

pub table Puzzle | title: Str               | turns: Int | twirls: Int | can_hang: Bool {
  hidden_braid   | "Hidden braid"           | -6         | 0           | false
  office_phone   | "The office phone"       | -4         | 4           | false
  from_nothing   | "Something from nothing" | 0          | 0           | false
  round_them_up  | "Round them up"          | -12        | 0           | false
  too_tight      | "Too tight"              | -24        | 0           | true
  gold_tips      | "Gold tips"              | -20        | 0           | false
  twins          | "Twins"                  | 0          | 5           | false
  inside_out     | "Inside out"             | -6         | 0           | true
}

pub fn Puzzle.number(self) -> Int { Int(self) + 1 }
pub fn Puzzle.heading(self) -> Text { "{@number()}. {@title}" }
pub fn Puzzle.next(self) -> Puzzle? { Puzzle.all.get(Int(self) + 1) }

// The puzzle that has just this number, with no sign, spaces or zeros before it.
pub fn numbered(number: Str) -> Puzzle? {
  Puzzle.all.first_where(puzzle => "{puzzle.number()}" == number)
}

fn coils(first: Int, last: Int) -> Coils { Coils { first, last } }

fn Puzzle.reversed(self) -> List<Coils> {
  match self {
    :hidden_braid => [coils(39, 41)]
    :office_phone => [coils(20, 21), coils(50, 52)]
    :from_nothing => [coils(1, 1)]
    :round_them_up => [coils(15, 16), coils(40, 41), coils(65, 66)]
    :too_tight => [coils(1, 12)]
    :gold_tips => [coils(21, 25), coils(56, 60)]
    :twins => []
    :inside_out => [coils(1, 3)]
  }
}

pub fn Puzzle.cord(self) -> Cord {
  claim result.winding.is_held_at(@turns) and result.finger == :away
  claim result.remembers_nothing()

  Cord.wound(Winding.holding(@turns, Spiral.reversed_at(@reversed())))
}

pub fn Puzzle.goal(self) -> Str {
  match self {
    :hidden_braid => "Braids −3.0 or less"
    :office_phone | :too_tight => "As new: 0 turns and no wire reversed"
    :from_nothing => "Braids +3.0 or more"
    :round_them_up => "Exactly 2 kinks, with at least 6 coils reversed"
    :gold_tips => "The wire reversed at both ends"
    :twins => "At least 4 kinks"
    :inside_out => "All the wire reversed"
  }
}

pub fn Puzzle.hint(self) -> Str {
  match self {
    :hidden_braid =>
      "Each reversed coil is hiding two turns. Chase the kinks off, and bring the ends together."
    :office_phone =>
      "Chase both pairs of kinks off the cord. Then spend every twirl on turning it to the right."
    :from_nothing => "Each coil that you reverse twists the rest to the right. Drag the kink to about the fourth coil, let go, and bring the ends together."
    :round_them_up => "Gold stretches join when they meet. Drag the first along the cord until it has gathered the other two, and let go short of the end."
    :too_tight => "Chase the kink until the cord can take no more twist, and let it hang so that the kink can go on. Pick it up when the spinning stops."
    :gold_tips => "Drag each gold stretch to its nearer end, by the kink that’s behind it. Let go while a few coils are still gold."
    :twins => "Pull straight, bring the ends together, twirl left five times, and pull again. If it gives way in the same place, start again."
    :inside_out => "Let it hang, and lead the kink all the way to the receiver as the twist spins out. Pick it up when the spinning stops."
  }
}

// What's said down the line when it's solved.
pub fn Puzzle.remark(self) -> Str {
  match self {
    :hidden_braid => "“Where did that come from?”"
    :office_phone => "“Is that a new phone?”"
    :from_nothing => "“Did you say something?”"
    :round_them_up => "“Is everyone there?”"
    :too_tight => "“That’s better.”"
    :gold_tips => "“Very fancy.”"
    :twins => "“Is there an echo?”"
    :inside_out => "“?olleH”"
  }
}

pub fn Puzzle.is_met_by(self, winding: Winding) -> Bool {
  // A braid that counts is really there, to within the ledger's rounding, and a full one counts.
  claim if self is :hidden_braid | :from_nothing {
    braided = if self == :hidden_braid { -winding.braids } else { winding.braids }
    if result { 100 * braided >= 295 * one_turn } else { braided < 3 * one_turn }
  }

  // Not one piece of wire is overlooked.
  claim if self is :office_phone | :too_tight {
    result
      == (winding.is_held_at(0)
        and every handedness in winding.spiral.pieces { handedness == :right })
  }

  claim if self == :inside_out {
    result == every handedness in winding.spiral.pieces { handedness == :left }
  }

  spiral = winding.spiral
  match self {
    :hidden_braid => winding.tally().braids <= -30
    :office_phone | :too_tight => winding.is_as_new()
    :from_nothing => winding.tally().braids >= 30
    :round_them_up => spiral.kinks().size == 2 and spiral.reversed_pieces() >= 6 * pieces_per_coil
    :gold_tips => spiral.pieces[0] == :left and spiral.pieces[piece_count - 1] == :left
    :twins => spiral.kinks().size >= 4
    :inside_out => spiral.reversed_pieces() == piece_count
  }
}
