// One try at a puzzle: the twirls that it has left, its timer, and whether it's solved.
import ./cord { Cord, is_as_ticked, keeps_turns }
import ./puzzle { Puzzle }
import ./rod { ticks_per_second }
import ./spiral { Handedness }
import ./winding { Winding }

// Time is counted in the cord's own ticks, so that no moment goes unwatched between two frames.
pub type Attempt {
  pub readonly puzzle: Puzzle,
  pub readonly twirls_left: Int,
  pub readonly ticks: Int = 0,
  // The cord has been at rest on its goal ever since this tick.
  pub readonly met_at: Int? = none,
  pub readonly solved_at: Int? = none,
}
  claim 0 <= @twirls_left <= @puzzle.twirls
  claim @ticks >= 0 and if @met_at is some(then) { 0 <= then <= @ticks }
  claim if @solved_at is some(then) { ticks_per_second <= then <= @ticks }
  claim every method { @puzzle == old @puzzle }
  claim every method except [spend_twirl] { @twirls_left == old @twirls_left }
  // Only the cord's own motion solves a puzzle, and playing on doesn't undo it or change its time.
  claim every method except [run, watch] { @solved_at == old @solved_at }
  claim every method except [run, watch] { @met_at is none or @met_at == old @met_at }
  claim every method { old @solved_at is none or @solved_at == old @solved_at }

pub fn Attempt.new(puzzle: Puzzle) -> Attempt {
  claim result.puzzle == puzzle and result.twirls_left == puzzle.twirls
  claim result.ticks == 0 and result.met_at is none and result.solved_at is none

  Attempt { puzzle, twirls_left: puzzle.twirls }
}

pub fn Attempt.is_solved(self) -> Bool { @solved_at is not none }

// The timer stops when the puzzle is solved.
pub fn Attempt.seconds(self) -> Int {
  claim if @solved_at is some(then) {
    result * ticks_per_second <= then < (result + 1) * ticks_per_second
  }

  (@solved_at else @ticks) / ticks_per_second
}

const remark_ticks = 8 * ticks_per_second

pub fn Attempt.heard(self) -> Text? {
  if @solved_at is some(then) and @ticks - then < remark_ticks { @puzzle.remark() } else { none }
}

// The call, where there's no attempt, has neither limit.
pub fn allows_twirls(attempt: Attempt?) -> Bool { attempt?.twirls_left != 0 }
pub fn allows_hanging(attempt: Attempt?) -> Bool { attempt?.puzzle.can_hang else true }

// A cord that mayn't hang is in the hand, and is no further from its own turns than was paid for.
pub fn is_within_limits(attempt: Attempt?, winding: Winding) -> Bool {
  playing = attempt else return true
  spent = playing.puzzle.twirls - playing.twirls_left
  playing.puzzle.can_hang
    or winding.grip is :held(turns) and -spent <= turns - playing.puzzle.turns <= spent
}

// Pays for a twirl, if there's one left and the cord will take it. Returns whether it paid.
pub fn Attempt.spend_twirl(edit self, winding: Winding, handedness: Handedness) -> Bool {
  claim result == (old @twirls_left > 0 and winding.can_twirl(handedness))
  claim @twirls_left == old @twirls_left - if result { 1 } else { 0 }

  if @twirls_left == 0 or not winding.can_twirl(handedness) { return false }
  @twirls_left -= 1
  true
}

// The cord meets the goal, with the receiver held and caught up. No pointer is holding a kink, and
// no finger is still moving one by itself.
fn is_resting_on_goal(puzzle: Puzzle, cord: Cord) -> Bool {
  claim result
    == (cord.winding.grip is :held(turns)
      and cord.winding.is_held_at(turns)
      and cord.finger is not :dragging_kink(_, _)
      and (cord.finger is not :chasing(_, _) or cord.finger.is_stalled(cord.winding))
      and puzzle.is_met_by(cord.winding))

  cord.is_held()
    and cord.winding.lag() == 0
    and (cord.finger.kink() is none or cord.finger.is_stalled(cord.winding))
    and puzzle.is_met_by(cord.winding)
}

// A twirl, a drop or a touch breaks the second, even if it's undone before the next tick.
pub fn Attempt.notice(edit self, cord: Cord) {
  claim @met_at == if is_resting_on_goal(@puzzle, cord) { old @met_at } else { none }
  claim @ticks == old @ticks

  if not @has_noticed(cord) { @met_at = none }
}

// The second is running only if this cord is at rest on its goal.
pub fn Attempt.has_noticed(self, cord: Cord) -> Bool {
  @met_at is none or is_resting_on_goal(@puzzle, cord)
}

// Sees the cord as one more tick has left it.
fn Attempt.watch(edit self, cord: Cord) {
  spec is_met = is_resting_on_goal(old @puzzle, cord)
  claim @ticks == old @ticks + 1
  claim if is_met { @met_at == (old @met_at else @ticks) } else { @met_at is none }

  // It's solved just when the goal has held for one unbroken second.
  claim if old @solved_at is none {
    is_a_second = is_met and old @met_at is some(then) and @ticks - then >= ticks_per_second
    if is_a_second { @solved_at == @ticks } else { @solved_at is none }
  }

  @ticks += 1
  @met_at = if is_resting_on_goal(@puzzle, cord) { @met_at else @ticks } else { none }
  if @solved_at is none and @met_at is some(then) and @ticks - then >= ticks_per_second {
    @solved_at = @ticks
  }
}

// Runs the cord as `Cord.run` does, and watches it after every tick.
pub fn Attempt.run(edit self, edit cord: Cord, ticks: Int) {
  claim cord.winding.grip == old cord.winding.grip
  claim keeps_turns(old cord.winding, cord.winding)

  claim Cord.tick.calls.size == max(ticks, 0)
  claim before Cord.tick(start) { is_as_ticked(start.rod.path, old cord.rod.path) }
  claim is_as_ticked(cord.rod.path, old cord.rod.path)

  claim Attempt.watch.calls.size == max(ticks, 0) and @ticks == old @ticks + max(ticks, 0)
  claim before Attempt.watch(_, seen) { last Cord.tick(end) returned _ and identical(seen, end) }

  // A cord that was never at rest on its goal doesn't solve anything.
  claim if @solved_at != old @solved_at {
    any Cord.tick(end) returned _ { is_resting_on_goal(@puzzle, end) }
  }

  for _ in 0..ticks {
    invariant is_as_ticked(cord.rod.path, old cord.rod.path)

    cord.tick()
    @watch(cord)
  }
}
