// The page's state: the cord, the view of it, the call or a puzzle, and the pointers that are down.
import ./address
import ./attempt { Attempt, allows_hanging, allows_twirls, is_within_limits }
import ./call { Call }
import ./camera { Camera, fingertip_pixels }
import ./cord { Cord, at_ease, is_taken_back, is_twirled, keeps_turns, reach, together }
import ./geometry { Spot, spot }
import ./paint/marks { magnified_kink }
import ./puzzle { Puzzle }
import ./rod { tick_seconds }
import ./spiral { Handedness }
import ./times { Time }
import ./winding { one_turn }

// The puzzle that's being played, if any.
pub var attempt = address.puzzle().map(puzzle => Attempt(puzzle))

pub var toy = opening_cord()
pub var view = Camera(@toy, spot(960.0, 720.0))
var on_hold = Call()

// The call's cord waits here during a puzzle. There's none if the page was opened on the puzzle.
var set_aside: Cord? = none

// A pointer that's down, and where it is on the stage. The view can move under a pointer that's
// still, so this is turned into a place afresh for each frame.
data Drag { id: Int, pixel: Spot, offset: Spot = spot(0.0, 0.0), ring: Ring? = none }

// A ring in the magnifying glass: where it was pressed, and the bead that its kink was then at.
data Ring { pressed: Spot, bead: Int }

// On a touch screen, one finger can carry the receiver while another plays with the cord.
var carrying: Drag? = none
var touching: Drag? = none

// Where a mouse is resting on the stage.
var hovering: Spot? = none

// How far the wheel has turned toward the next twirl.
var wheel_travel = 0.0

// Time that has passed, but doesn't yet make a whole tick.
var seconds_owed = 0.0

pub live tally = @toy.winding.tally()
pub live kinks = @toy.winding.spiral.kinks()
pub live is_held = @toy.is_held()
pub live can_undo = @toy.can_undo()

pub live puzzle = @attempt?.puzzle
pub live has_twirls = allows_twirls(@attempt)
pub live can_hang = allows_hanging(@attempt)

tested claim is_within_limits(@attempt, @toy.winding)

pub live done = @on_hold.done
pub live next = @on_hold.next()
pub live heard = if @attempt is some(attempt) { attempt.heard() } else { @on_hold.heard() }
pub live advice = @on_hold.advice(@toy)
pub live seconds_on_hold = @attempt?.seconds() else @on_hold.seconds.floor().to_int_clamped()

// Where on the stage the call's words come from: above the earpiece, or beside it if it's hanging.
pub live earpiece =
  @view.to_stage(@toy.earpiece() + if @is_held { spot(0.0, -48.0) } else { spot(52.0, 0.0) })

pub live is_dragging = @carrying is not none or @touching is not none

pub live can_grab = @hovering is some(pixel)
  and (magnified_kink(@toy, @view, pixel) is not none or is_on_receiver(pixel) or is_on_cord(pixel))

fn opening_cord() -> Cord { @attempt?.puzzle.cord() else played_with() }

// The call opens on a cord that someone has been twirling for a few seconds.
fn played_with() -> Cord {
  var fresh = Cord()
  fresh.carry_to(together)
  for _ in 0..6 { fresh.twirl(:left) }
  fresh.run(840)
  fresh
}

// Only this file can change the cord, and each of its pub functions says what becomes of the turns.
// app.stet says who may call the ones that don't keep them.
pub fn advance(seconds: F64) -> Time? {
  claim keeps_turns(old @toy.winding, @toy.winding)
  claim if is_within_limits(old @attempt, old @toy.winding) {
    is_within_limits(@attempt, @toy.winding)
  }

  // One run of ticks takes the cord from the last frame's shape to this one's.
  claim Cord.run.calls.size + Attempt.run.calls.size == 1
  claim before Cord.run(start, _) { start.rod.path == old @toy.rod.path }
  claim every Cord.run(end, _) returned _ { end.rod.path == @toy.rod.path }
  claim before Attempt.run(_, start, _) { start.rod.path == old @toy.rod.path }
  claim before Attempt.run(_, start, _) { start.winding.spiral == old @toy.winding.spiral }
  claim every Attempt.run(_, end, _) returned _ { identical(end, @toy) }

  // It gives a time just when this frame has solved a puzzle, and that's the time on the page.
  claim if old @attempt is some(before)
      and not before.is_solved()
      and @attempt is some(after)
      and after.is_solved() {
    result is some(time) and time.puzzle == before.puzzle and time.seconds == after.seconds()
  } else {
    result is none
  }

  // During a puzzle, the call's notepad and timer stand still, and so does its cord.
  claim if old @attempt is not none { identical(@on_hold, old @on_hold) }
  claim identical(@set_aside, old @set_aside)

  if @carrying is some(drag) { @toy.carry_to(@view.to_world(drag.pixel) + drag.offset) }
  if @touching is some(drag) { lead_finger(drag) }
  @seconds_owed += seconds
  ticks = (@seconds_owed / tick_seconds).floor()
  @seconds_owed -= ticks * tick_seconds
  var solved_in: Time? = none
  if edit @attempt is some(attempt) {
    was_solved = attempt.is_solved()
    attempt.run(edit @toy, ticks.to_int_clamped())
    if attempt.is_solved() and not was_solved {
      solved_in = Time { puzzle: attempt.puzzle, seconds: attempt.seconds() }
    }
  } else {
    @toy.run(ticks.to_int_clamped())
    @on_hold.watch(@toy, seconds)
  }

  @view.follow(@toy, seconds, @is_dragging)
  solved_in
}

pub fn resize(stage: Spot) {
  claim keeps_turns(old @toy.winding, @toy.winding)

  if stage != @view.stage { @view = Camera(@toy, stage) }
}

// A puzzle has to hear of anything that breaks its second, in case that's undone by the next frame.
fn tell_puzzle() {
  if edit @attempt is some(attempt) { attempt.notice(@toy) }
}

// The pointer

fn fingertip() -> F64 { 12.0 + fingertip_pixels / @view.zoom }

fn is_on_receiver(pixel: Spot) -> Bool { @toy.is_on_receiver(@view.to_world(pixel), fingertip()) }
fn is_on_cord(pixel: Spot) -> Bool { @toy.finger_at(@view.to_world(pixel), fingertip()) != :away }

fn lead_finger(drag: Drag) {
  tip = @view.to_world(drag.pixel)
  if drag.ring is some(ring) {
    @toy.steer_kink(ring.bead, @view.to_world(ring.pressed), tip, fingertip())
  } else {
    @toy.move_finger(tip)
  }
}

pub fn press(id: Int, pixel: Spot) {
  claim keeps_turns(old @toy.winding, @toy.winding)

  // A ring in the glass takes the kink that it shows, and leaves the receiver alone.
  claim if old @touching is none and magnified_kink(old @toy, old @view, pixel) is some(kink) {
    @toy.finger.kink() == kink and identical(@carrying, old @carrying)
  }

  // The glass is painted over everything else, so its rings come first.
  if magnified_kink(@toy, @view, pixel) is some(kink) {
    if @touching is not none { return }
    @touching = Drag { id, pixel, ring: Ring { pressed: pixel, bead: kink } }
    @toy.take_kink(kink)
    tell_puzzle()
    return
  }

  place = @view.to_world(pixel)

  // A kink that's right beside the receiver has to be reachable too.
  is_on_kink = @toy.finger_at(place, fingertip()).kink() is not none
  if is_on_receiver(pixel) and not is_on_kink {
    if @carrying is not none { return }
    @carrying = Drag { id, pixel, offset: @toy.receiver() - place }
    @toy.carry_to(@toy.receiver())
  } else if is_on_cord(pixel) and @touching is none {
    @touching = Drag { id, pixel }
    @toy.touch(place, fingertip())
    tell_puzzle()
  }
}

pub fn move(id: Int, pixel: Spot) {
  claim keeps_turns(old @toy.winding, @toy.winding)

  @hovering = pixel
  if edit @carrying is some(drag) and drag.id == id { drag.pixel = pixel }
  if edit @touching is some(drag) and drag.id == id { drag.pixel = pixel }
}

// Letting go of the pointer doesn't drop the receiver. The hand goes on to where it was sent.
pub fn release(id: Int) {
  claim keeps_turns(old @toy.winding, @toy.winding)

  if @carrying is some(drag) and drag.id == id {
    @toy.carry_to(@view.to_world(drag.pixel) + drag.offset)
    @carrying = none
  }

  if @touching is some(drag) and drag.id == id {
    lead_finger(drag)
    @toy.lift_finger()
    @touching = none
  }
}

const notch = 90.0

// A notch of a wheel is one twirl, and a trackpad's small steps add up to one. Twirls aren't saved
// up, so that the receiver stops soon after the wheel does.
pub fn turn_wheel(travel: F64) {
  claim keeps_turns(old @toy.winding, @toy.winding)
    or any handedness: Handedness { is_twirled(old @toy.winding, @toy.winding, handedness) }
  claim if @toy.winding.grip == old @toy.winding.grip { identical(@toy, old @toy) }

  // Whatever came before it, a whole notch twirls a receiver that's at rest, and its own way.
  claim if travel.abs() >= notch and old @toy.winding.lag() == 0 and allows_twirls(old @attempt) {
    is_twirled(old @toy.winding, @toy.winding, if travel > 0.0 { :right } else { :left })
  }

  // Scrolling one way forgets any part of a scroll the other way.
  is_same_way = if travel > 0.0 { @wheel_travel > 0.0 } else { @wheel_travel < 0.0 }
  if travel != 0.0 and not is_same_way { @wheel_travel = 0.0 }
  @wheel_travel += travel
  if @wheel_travel.abs() < notch { return }
  if @toy.winding.lag().abs() < 2 * one_turn {
    twirl(if @wheel_travel > 0.0 { :right } else { :left })
  }

  @wheel_travel = 0.0
}

// The buttons and keys. One that needs the receiver or the finger takes it from the pointer.

pub fn twirl(handedness: Handedness) {
  claim if allows_twirls(old @attempt) {
    is_twirled(old @toy.winding, @toy.winding, handedness)
  } else {
    identical(@toy, old @toy)
  }

  claim if is_within_limits(old @attempt, old @toy.winding) {
    is_within_limits(@attempt, @toy.winding)
  }

  // Whatever it's refused for, a twirl that doesn't move the hand leaves the whole cord alone.
  claim if @toy.winding.grip == old @toy.winding.grip { identical(@toy, old @toy) }

  // In a puzzle, a twirl costs one just when it moves the hand.
  claim if old @attempt is some(before) {
    cost = if @toy.winding.grip == old @toy.winding.grip { 0 } else { 1 }
    @attempt is some(after) and after.twirls_left == before.twirls_left - cost
  }

  if edit @attempt is some(attempt) and not attempt.spend_twirl(@toy.winding, handedness) { return }
  @toy.twirl(handedness)
  tell_puzzle()
}

pub fn bring_together() {
  claim keeps_turns(old @toy.winding, @toy.winding)

  send_hand(together)
}

// The pull is toward the far corner of the stage, where there's the most room.
pub fn pull_straight() {
  claim keeps_turns(old @toy.winding, @toy.winding)

  send_hand(spot(@view.stage.x, 0.6 * @view.stage.y).normalize_or_zero() * reach)
}

pub fn nudge(step: Spot) {
  claim keeps_turns(old @toy.winding, @toy.winding)

  send_hand((if @is_held { @toy.hand_target } else { @toy.receiver() }) + step)
}

fn send_hand(place: Spot) {
  @carrying = none
  @toy.carry_to(place)
}

pub fn hang_or_pick_up() {
  claim if allows_hanging(old @attempt) {
    @toy.is_held() != old @toy.is_held() and @toy.winding.turned == old @toy.winding.turned
  } else {
    identical(@toy, old @toy)
  }

  claim if is_within_limits(old @attempt, old @toy.winding) {
    is_within_limits(@attempt, @toy.winding)
  }

  if not allows_hanging(@attempt) { return }
  @carrying = none
  if @toy.is_held() { @toy.let_go() } else { @toy.carry_to(at_ease) }
  tell_puzzle()
}

pub fn chase_a_kink() {
  claim keeps_turns(old @toy.winding, @toy.winding)

  @touching = none
  @toy.chase_a_kink()
  tell_puzzle()
}

pub fn undo() {
  claim keeps_turns(old @toy.winding, @toy.winding)
  claim if old @toy.before_move is some(before) and (old @toy.winding).can_restore(before) {
    is_taken_back(before, old @toy.winding, @toy.winding) and not @toy.can_undo()
  } else {
    identical(@toy, old @toy) and identical(@touching, old @touching)
  }

  // It's free, and leaves the hand and the call's waiting cord alone.
  claim @attempt?.twirls_left == old @attempt?.twirls_left
    and @attempt?.ticks == old @attempt?.ticks
  claim @attempt?.solved_at == old @attempt?.solved_at
  claim @on_hold.done == old @on_hold.done and identical(@on_hold.seconds, old @on_hold.seconds)
  claim if old @attempt is not none { identical(@on_hold, old @on_hold) }
  claim identical(@carrying, old @carrying) and identical(@set_aside, old @set_aside)

  if not @toy.can_undo() { return }

  // A pointer that's only pulling the cord about isn't making a move, and can go on.
  if @toy.finger is not :dragging_cord(_, _) { @touching = none }
  @toy.undo()
  if @attempt is none { @on_hold.forget_strain() }
  tell_puzzle()
}

// A puzzle has to be solved with its own cord, and a new one would meet some goals at once.
pub fn new_cord() {
  claim if old @attempt is none { @toy.winding.is_held_at(0) } else { identical(@toy, old @toy) }
  claim if old @attempt is none { @toy.remembers_nothing() }

  if @attempt is not none { return }
  @carrying = none
  @touching = none
  @toy = Cord()
  @on_hold.change_cord()
}

// The puzzles

pub fn start(puzzle: Puzzle) {
  claim @toy.winding.is_held_at(puzzle.turns) and @attempt == Attempt(puzzle)
  claim is_within_limits(@attempt, @toy.winding)
  claim last Puzzle.cord(puzzle) returned fresh and identical(@toy, fresh)
  claim @toy.remembers_nothing()
  claim @carrying is none and @touching is none and @wheel_travel == 0.0

  // The call is kept as it is, however many puzzles follow.
  claim identical(@on_hold, old @on_hold)
  claim if old @attempt is none {
    @set_aside is some(kept)
      and kept.winding == old @toy.winding
      and identical(kept.rod, old @toy.rod)
      and kept.before_move == old @toy.before_move
  } else {
    identical(@set_aside, old @set_aside)
  }

  end_gestures()
  if @attempt is none { @set_aside = @toy }
  @attempt = Attempt(puzzle)
  @toy = puzzle.cord()
  @view = Camera(@toy, @view.stage)
}

pub fn leave_puzzle() {
  claim @attempt is none and identical(@on_hold, old @on_hold)
  claim if old @attempt is none {
    identical(@toy, old @toy)
  } else {
    @carrying is none
      and @touching is none
      and @wheel_travel == 0.0
      and if old @set_aside is some(kept) { identical(@toy, kept) }
  }

  if @attempt is none { return }
  end_gestures()
  @attempt = none
  @toy = @set_aside.take() else played_with()
  @view = Camera(@toy, @view.stage)
}

// A finger that Chase a kink sent isn't part of a drag, and goes on when the cord comes back.
fn end_gestures() {
  if @touching is not none { @toy.lift_finger() }
  @carrying = none
  @touching = none
  @wheel_travel = 0.0
}
