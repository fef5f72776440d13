// The call itself: a list of things to do with the cord while you wait, and what little comes down
// the line as each gets done.
import ./cord { Cord }
import ./spiral { pieces_per_coil }
import ./winding { most_strain, one_turn }

pub table Pastime | title: Str                    | overheard: Str {
  kink            | "Pull it until it kinks"      | "(A chair creaks.)"
  chase           | "Chase the kinks off the end" | "(A breath is drawn, and thought better of.)"
  dangle          | "Dangle it until it unwinds"  | "(Far away, a kettle boils.)"
  braid           | "Wind a braid to the right"   | "(Somebody very nearly coughs.)"
  reverse_coils   | "Reverse ten coils"           | "(There’s a cord being twirled at that end, too.)"
  tidy            | "Then make it as good as new" | "“So—” you both say."
}

const last_words: List<Text> = ["“Sorry. You first.”", "“No, you.”"]
const seconds_per_line = 4.0

pub type Call {
  pub readonly seconds: F64 = 0.0,
  pub readonly done: List<Pastime> = [],
  // The first line is being heard now, and has been for this long.
  lines: List<Text> = [],
  line_seconds: F64 = 0.0,
  history: History = History {},
}

// What has been done to this cord. A new one starts afresh, so swapping cords ticks nothing off.
data History {
  // The cord was strained when it was last in the hand, or has been since.
  is_wound_up: Bool = false,
  was_spoiled: Bool = false,
}

pub fn Call.new() -> Call { Call {} }
pub fn Call.forget_cord(edit self) { @history = History {} }
pub fn Call.heard(self) -> Text? { @lines.first() }
pub fn Call.next(self) -> Pastime? { Pastime.all.first_where(pastime => not @done.has(pastime)) }

// Twist that Undo takes out of a hanging cord hasn't been dangled away.
pub fn Call.forget_strain(edit self) { @history.is_wound_up = false }

pub fn Call.watch(edit self, cord: Cord, seconds: F64) {
  @seconds += seconds
  @listen(seconds)
  @remember(cord)
  for pastime in Pastime.all {
    if @done.has(pastime) or not @is_achieved(pastime, cord) { continue }
    @done.push(pastime)
    @lines.push(pastime.overheard)
    if pastime == :tidy { @lines.extend(last_words) }
  }
}

fn Call.listen(edit self, seconds: F64) {
  if @lines.is_empty() { return }
  @line_seconds += seconds
  if @line_seconds >= seconds_per_line {
    _ = @lines.remove(0)
    @line_seconds = 0.0
  }
}

fn Call.remember(edit self, cord: Cord) {
  @history.is_wound_up = is_strained(cord) or @is_unwinding(cord)
  if is_strained(cord) or reversed_pieces(cord) > 0 { @history.was_spoiled = true }
}

fn Call.is_unwinding(self, cord: Cord) -> Bool { @history.is_wound_up and not cord.is_held() }

fn is_strained(cord: Cord) -> Bool { cord.winding.strain().abs() >= 2 * one_turn }
fn reversed_pieces(cord: Cord) -> Int { cord.winding.spiral.reversed_pieces() }

fn Call.is_achieved(self, pastime: Pastime, cord: Cord) -> Bool {
  match pastime {
    :kink => not cord.winding.spiral.kinks().is_empty()
    :chase => reversed_pieces(cord) == 0 and cord.just_had_finger_on_kink()
    :dangle => @is_unwinding(cord) and cord.winding.strain().abs() < one_turn / 3
    :braid => cord.winding.tally().braids >= 30
    :reverse_coils => reversed_pieces(cord) >= 10 * pieces_per_coil
    :tidy => @next() == :tidy and @history.was_spoiled and cord.winding.is_as_new()
  }
}

const watch_it_spin = "Watch the receiver spin the twist away."

// What to do next, from wherever the cord has got to.
pub fn Call.advice(self, cord: Cord) -> Str {
  has_kinks = not cord.winding.spiral.kinks().is_empty()
  strain = cord.winding.strain().abs()
  if has_kinks and cord.is_held() and strain >= most_strain {
    return "The cord can’t take any more twist. Let it hang for a while."
  }

  // Picked up any sooner, it would soon be at its limit again.
  if has_kinks and not cord.is_held() and strain >= most_strain / 2 { return watch_it_spin }

  if not has_kinks and reversed_pieces(cord) > 0 {
    return "You’ve reversed the whole cord! To start it back, pull it straight and twirl right."
  }

  match @next() else return "They’re still there. Press Puzzles for eight more things to try." {
    :chase if has_kinks => "Drag a ringed kink along the cord, and right off one end."
    :kink | :chase | :braid | :reverse_coils if cord.is_wound_round_phone() =>
      "The cord is wound round the phone. Drag it back, or take a new cord."
    :braid if cord.is_wound_round_receiver() =>
      "The cord is wound round the receiver. Let it hang to free it."
    :kink | :chase | :reverse_coils if needs_slack(cord) =>
      "It won’t kink again until it’s had some slack. Bring the ends together."
    :kink | :chase => advice_on_kinking(cord)
    :dangle if @is_unwinding(cord) => watch_it_spin
    :dangle if is_strained(cord) => "Now let it hang."
    :dangle if cord.is_held() => "Twirl a few turns in, and then let it hang."
    :dangle | :braid if not cord.is_held() => "Pick the receiver up."
    :dangle | :braid => "Bring the ends together, and twirl right until Braids reaches +3."
    :reverse_coils => "Pull it straight, and keep twirling left. Each coil takes two turns."
    :tidy if has_kinks => "Let it hang, and chase every kink off the end."
    :tidy if @history.was_spoiled => "Get the turns back to 0, with the receiver in your hand."
    :tidy => "A new cord is cheating. Spoil this one first."
  }
}

// A smoothed cord kinks again when it's twirled or pulled afresh, and this one can't be twirled.
fn needs_slack(cord: Cord) -> Bool {
  cord.is_smoothed and cord.is_nearly_straight() and not cord.winding.can_twirl(:left)
}

fn advice_on_kinking(cord: Cord) -> Str {
  if not cord.is_nearly_straight() {
    "Drag the receiver far away, until the cord is nearly straight."
  } else if cord.winding.strain() > one_turn / 2 {
    "It won’t kink while it’s twisted to the right. Twirl left."
  } else {
    "Hold it there, and give it a twirl to the left."
  }
}
