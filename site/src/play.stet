// The page's state: the cord, the camera, the call or a puzzle, and the pointers that are down.
import ./address
import ./attempt { Attempt, allows_hanging, allows_twirls, is_within_limits }
import ./call { Call }
import ./camera { Camera }
import ./cord { Cord, at_ease, is_taken_back, is_twirled, keeps_turns, reach, together }
import ./geometry { Spot, spot }
import ./grab
import ./paint/marks { magnified_kink }
import ./puzzle { Puzzle }
import ./rod { tick_seconds }
import ./spiral { Handedness }
import ./steering { steer_kink }
import ./times { Time }
import ./wheel { Wheel, notch }
import ./winding { one_turn }

// The puzzle that's being played, if any.
pub var attempt = address.puzzle().map(puzzle => Attempt(puzzle))

pub var cord = opening_cord()
pub var camera = Camera(@cord, spot(960.0, 720.0))
var call = Call()

// The call's cord waits here during a puzzle. There's none if the page was opened on the puzzle.
var set_aside: Cord? = none

// A pointer that's down, and where it is on the stage. The view can move under a pointer that's
// still, so this is turned into a place afresh for each frame.
data Drag { id: Int, pixel: Spot, offset: Spot = spot(0.0, 0.0), ring: Ring? = none }

// A ring in the magnifying glass: where it was pressed, and the bead that its kink was then at.
data Ring { pressed: Spot, bead: Int }

// On a touch screen, one finger can carry the receiver while another plays with the cord.
var receiver_drag: Drag? = none
var finger_drag: Drag? = none

// Where a mouse is resting on the stage.
var hovering: Spot? = none

var wheel = Wheel()

// Time that has passed, but doesn't yet make a whole tick.
var seconds_owed = 0.0

pub live tally = @cord.winding.tally()
pub live kinks = @cord.winding.spiral.kinks()
pub live is_held = @cord.is_held()
pub live can_undo = @cord.can_undo()

pub live puzzle = @attempt?.puzzle
pub live has_twirls = allows_twirls(@attempt)
pub live can_hang = allows_hanging(@attempt)

tested claim is_within_limits(@attempt, @cord.winding)
tested claim if @attempt is some(attempt) { attempt.has_noticed(@cord) }

pub live done = @call.done
pub live next = @call.next()
pub live heard = if @attempt is some(attempt) { attempt.heard() } else { @call.heard() }
pub live advice = @call.advice(@cord)
pub live seconds_on_hold = @attempt?.seconds() else @call.seconds.floor().to_int_clamped()

// Where on the stage the call's words come from: above the earpiece, or beside it if it's hanging.
pub live earpiece =
  @camera.to_stage(@cord.earpiece() + if @is_held { spot(0.0, -48.0) } else { spot(52.0, 0.0) })

pub live is_dragging = @receiver_drag is not none or @finger_drag is not none

pub live can_grab = @hovering is some(pixel) and grab.at(@cord, @camera, pixel) is not none

fn opening_cord() -> Cord { @attempt?.puzzle.cord() else played_with() }

// The call opens on a cord that someone has been twirling for a few seconds.
fn played_with() -> Cord {
  var fresh = Cord()
  fresh.carry_to(together)
  for _ in 0..6 { fresh.twirl(:left) }
  fresh.run(840)
  fresh
}

// Only this file can change the cord, and each of its pub functions says what becomes of the turns.
// app.stet says who may call the ones that don't keep them.
pub fn advance(seconds: F64) -> Time? {
  claim keeps_turns(old @cord.winding, @cord.winding)
  claim if is_within_limits(old @attempt, old @cord.winding) {
    is_within_limits(@attempt, @cord.winding)
  }

  // One run of ticks takes the cord from the last frame's shape to this one's.
  claim Cord.run.calls.size + Attempt.run.calls.size == 1
  claim before Cord.run(start, _) { start.rod.path == old @cord.rod.path }
  claim every Cord.run(end, _) returned _ { end.rod.path == @cord.rod.path }
  claim before Attempt.run(_, start, _) { start.rod.path == old @cord.rod.path }
  claim before Attempt.run(_, start, _) { start.winding.spiral == old @cord.winding.spiral }
  claim every Attempt.run(_, end, _) returned _ { identical(end, @cord) }

  // It gives a time just when this frame has solved a puzzle, and that's the time on the page.
  claim if old @attempt is some(before)
      and not before.is_solved()
      and @attempt is some(after)
      and after.is_solved() {
    result is some(time) and time.puzzle == before.puzzle and time.seconds == after.seconds()
  } else {
    result is none
  }

  // During a puzzle, the call's notepad and timer stand still, and so does its cord.
  claim if old @attempt is not none { identical(@call, old @call) }
  claim identical(@set_aside, old @set_aside)

  if @receiver_drag is some(drag) { lead_receiver(drag) }
  if @finger_drag is some(drag) { lead_finger(drag) }
  @seconds_owed += seconds
  ticks = (@seconds_owed / tick_seconds).floor()
  @seconds_owed -= ticks * tick_seconds
  var solved_in: Time? = none
  if edit @attempt is some(attempt) {
    was_solved = attempt.is_solved()
    attempt.run(edit @cord, ticks.to_int_clamped())
    if attempt.is_solved() and not was_solved {
      solved_in = Time { puzzle: attempt.puzzle, seconds: attempt.seconds() }
    }
  } else {
    @cord.run(ticks.to_int_clamped())
    @call.watch(@cord, seconds)
  }

  @camera.follow(@cord, seconds, @is_dragging)
  solved_in
}

pub fn resize(stage: Spot) {
  claim keeps_turns(old @cord.winding, @cord.winding)

  if stage != @camera.stage { @camera = Camera(@cord, stage) }
}

// All that the player does to the cord goes through here. A puzzle has to hear at once of anything
// that breaks its second, in case that's undone before the next tick.
fn change_cord(change: fn(edit Cord)) {
  change(edit @cord)
  if edit @attempt is some(attempt) { attempt.notice(@cord) }
}

// The pointer

fn lead_receiver(drag: Drag) {
  place = @camera.to_world(drag.pixel) + drag.offset
  change_cord((edit cord) => cord.carry_to(place))
}

fn lead_finger(drag: Drag) {
  tip = @camera.to_world(drag.pixel)
  if drag.ring is some(ring) {
    (pressed, reach_of_tip) = (@camera.to_world(ring.pressed), @camera.reach_of_tip())
    change_cord((edit cord) => steer_kink(edit cord, ring.bead, pressed, tip, reach_of_tip))
  } else {
    change_cord((edit cord) => cord.move_finger(tip))
  }
}

pub fn press(id: Int, pixel: Spot) {
  claim keeps_turns(old @cord.winding, @cord.winding)

  // A ring in the glass takes the kink that it shows, and leaves the receiver alone.
  claim if old @finger_drag is none and magnified_kink(old @cord, old @camera, pixel) is some(kink) {
    @cord.finger.kink() == kink and identical(@receiver_drag, old @receiver_drag)
  }

  place = @camera.to_world(pixel)
  match grab.at(@cord, @camera, pixel) else return {
    :ring_in_glass(kink) => {
      if @finger_drag is not none { return }
      @finger_drag = Drag { id, pixel, ring: Ring { pressed: pixel, bead: kink } }
      change_cord((edit cord) => cord.take_kink(kink))
    }
    :receiver => {
      if @receiver_drag is not none { return }
      @receiver_drag = Drag { id, pixel, offset: @cord.receiver() - place }
      change_cord((edit cord) => cord.carry_to(cord.receiver()))
    }
    :cord => {
      if @finger_drag is not none { return }
      @finger_drag = Drag { id, pixel }
      change_cord((edit cord) => cord.touch(place, @camera.reach_of_tip()))
    }
  }
}

pub fn move(id: Int, pixel: Spot) {
  claim keeps_turns(old @cord.winding, @cord.winding)

  @hovering = pixel
  if edit @receiver_drag is some(drag) and drag.id == id { drag.pixel = pixel }
  if edit @finger_drag is some(drag) and drag.id == id { drag.pixel = pixel }
}

// A pointer's last move may have come since the last frame. Letting go doesn't drop the receiver.
pub fn release(id: Int) {
  claim keeps_turns(old @cord.winding, @cord.winding)

  if @receiver_drag is some(drag) and drag.id == id {
    lead_receiver(drag)
    end_receiver_drag()
  }

  if @finger_drag is some(drag) and drag.id == id {
    lead_finger(drag)
    end_finger_drag()
  }
}

// Every drag ends by one of these two. The hand goes on to where it was last sent.
fn end_receiver_drag() { @receiver_drag = none }

// A finger that Chase a kink sent isn't part of a drag, and goes on.
fn end_finger_drag() {
  if @finger_drag is none { return }
  @finger_drag = none
  change_cord((edit cord) => cord.lift_finger())
}

// Twirls aren't saved up, so that the receiver stops soon after the wheel does.
pub fn turn_wheel(travel: F64) {
  claim keeps_turns(old @cord.winding, @cord.winding)
    or any handedness: Handedness { is_twirled(old @cord.winding, @cord.winding, handedness) }
  claim if @cord.winding.grip == old @cord.winding.grip { identical(@cord, old @cord) }

  // Whatever came before it, a whole notch twirls a receiver that's at rest, and its own way.
  claim if travel.abs() >= notch and old @cord.winding.lag() == 0 and allows_twirls(old @attempt) {
    is_twirled(old @cord.winding, @cord.winding, if travel > 0.0 { :right } else { :left })
  }

  handedness = @wheel.turn(travel) else return
  if @cord.winding.lag().abs() < 2 * one_turn { twirl(handedness) }
}

// The buttons and keys. One that needs the receiver or the finger takes it from the pointer.

pub fn twirl(handedness: Handedness) {
  claim if allows_twirls(old @attempt) {
    is_twirled(old @cord.winding, @cord.winding, handedness)
  } else {
    identical(@cord, old @cord)
  }

  claim if is_within_limits(old @attempt, old @cord.winding) {
    is_within_limits(@attempt, @cord.winding)
  }

  // Whatever it's refused for, a twirl that doesn't move the hand leaves the whole cord alone.
  claim if @cord.winding.grip == old @cord.winding.grip { identical(@cord, old @cord) }

  // In a puzzle, a twirl costs one just when it moves the hand.
  claim if old @attempt is some(before) {
    cost = if @cord.winding.grip == old @cord.winding.grip { 0 } else { 1 }
    @attempt is some(after) and after.twirls_left == before.twirls_left - cost
  }

  if edit @attempt is some(attempt) and not attempt.spend_twirl(@cord.winding, handedness) {
    return
  }

  change_cord((edit cord) => cord.twirl(handedness))
}

pub fn bring_together() {
  claim keeps_turns(old @cord.winding, @cord.winding)

  send_hand(together)
}

// The pull is toward the far corner of the stage, where there's the most room.
pub fn pull_straight() {
  claim keeps_turns(old @cord.winding, @cord.winding)

  send_hand(spot(@camera.stage.x, 0.6 * @camera.stage.y).normalize_or_zero() * reach)
}

pub fn nudge(step: Spot) {
  claim keeps_turns(old @cord.winding, @cord.winding)

  send_hand((if @is_held { @cord.hand_target } else { @cord.receiver() }) + step)
}

fn send_hand(place: Spot) {
  end_receiver_drag()
  change_cord((edit cord) => cord.carry_to(place))
}

pub fn hang_or_pick_up() {
  claim if allows_hanging(old @attempt) {
    @cord.is_held() != old @cord.is_held() and @cord.winding.turned == old @cord.winding.turned
  } else {
    identical(@cord, old @cord)
  }

  claim if is_within_limits(old @attempt, old @cord.winding) {
    is_within_limits(@attempt, @cord.winding)
  }

  if not allows_hanging(@attempt) { return }
  end_receiver_drag()
  change_cord((edit cord) => if cord.is_held() { cord.let_go() } else { cord.carry_to(at_ease) })
}

pub fn chase_a_kink() {
  claim keeps_turns(old @cord.winding, @cord.winding)

  end_finger_drag()
  change_cord((edit cord) => cord.chase_a_kink())
}

pub fn undo() {
  claim keeps_turns(old @cord.winding, @cord.winding)
  claim if old @cord.memory.before_move is some(before) and (old @cord.winding).can_restore(before) {
    is_taken_back(before, old @cord.winding, @cord.winding) and not @cord.can_undo()
  } else {
    identical(@cord, old @cord) and identical(@finger_drag, old @finger_drag)
  }

  // It's free, and leaves the hand and the call's waiting cord alone.
  claim @attempt?.twirls_left == old @attempt?.twirls_left
    and @attempt?.ticks == old @attempt?.ticks
  claim @attempt?.solved_at == old @attempt?.solved_at
  claim @call.done == old @call.done and identical(@call.seconds, old @call.seconds)
  claim if old @attempt is not none { identical(@call, old @call) }
  claim identical(@receiver_drag, old @receiver_drag) and identical(@set_aside, old @set_aside)

  if not @cord.can_undo() { return }

  // A pointer that's only pulling the cord about isn't making a move, and can go on.
  if @cord.finger is not :dragging_cord(_, _) { end_finger_drag() }
  change_cord((edit cord) => cord.undo())
  if @attempt is none { @call.forget_strain() }
}

// A puzzle has to be solved with its own cord, and a new one would meet some goals at once. The call
// goes on, and so the camera and any part of a scroll are kept.
pub fn new_cord() {
  claim if old @attempt is none { @cord.winding.is_held_at(0) } else { identical(@cord, old @cord) }
  claim if old @attempt is none { @cord.remembers_nothing() }

  if @attempt is not none { return }
  end_drags()
  @cord = Cord()
  @call.forget_cord()
}

// The puzzles

pub fn start(puzzle: Puzzle) {
  claim @cord.winding.is_held_at(puzzle.turns) and @attempt == Attempt(puzzle)
  claim is_within_limits(@attempt, @cord.winding)
  claim last Puzzle.cord(puzzle) returned fresh and identical(@cord, fresh)
  claim @cord.remembers_nothing()
  claim @receiver_drag is none and @finger_drag is none and @wheel.travel == 0.0

  // The call is kept as it is, however many puzzles follow.
  claim identical(@call, old @call)
  claim if old @attempt is none {
    @set_aside is some(kept)
      and kept.winding == old @cord.winding
      and identical(kept.rod, old @cord.rod)
      and kept.memory.before_move == old @cord.memory.before_move
  } else {
    identical(@set_aside, old @set_aside)
  }

  end_drags()
  if @attempt is none { @set_aside = @cord }
  @attempt = Attempt(puzzle)
  change_scene(puzzle.cord())
}

pub fn leave_puzzle() {
  claim @attempt is none and identical(@call, old @call)
  claim if old @attempt is none {
    identical(@cord, old @cord)
  } else {
    @receiver_drag is none
      and @finger_drag is none
      and @wheel.travel == 0.0
      and if old @set_aside is some(kept) { identical(@cord, kept) }
  }

  if @attempt is none { return }
  end_drags()
  @attempt = none
  change_scene(@set_aside.take() else played_with())
}

// No drag outlasts its cord. They end first, so that a cord isn't set aside with a pointer on it.
fn end_drags() {
  end_receiver_drag()
  end_finger_drag()
}

fn change_scene(take cord: Cord) {
  @cord = cord
  @camera = Camera(@cord, @camera.stage)
  @wheel = Wheel()
}
