// The page's state: the cord, the camera, and the call or a puzzle.
//
// Only this module can change the cord, and each of its pub functions says what becomes of the
// turns. app.stet says who may call the ones that don't keep them.
import ./address
import ./attempt { Attempt, allows_hanging, allows_twirls, is_within_limits }
import ./call { Call }
import ./camera { Camera }
import ./cord { Cord, at_ease, is_taken_back, is_twirled, keeps_turns, reach, together }
import ./geometry { Spot, spot }
import ./grab
import ./paint/marks { magnified_kink }
import ./puzzle { Puzzle }
import ./rod { tick_seconds }
import ./spiral { Handedness }
import ./steering { steer_kink }
import ./times { Time }
import ./wheel { Wheel, notch }
import ./winding { one_turn }

part play/buttons, play/frame, play/pointers, play/swapping, play/twirling

// The puzzle that's being played, if any.
pub var attempt = address.puzzle().map(puzzle => Attempt(puzzle))

pub var cord = opening_cord()
pub var camera = Camera(@cord, spot(960.0, 720.0))
var call = Call()

// The call's cord waits here during a puzzle. There's none if the page was opened on the puzzle.
var set_aside: Cord? = none

pub live tally = @cord.winding.tally()
pub live kinks = @cord.winding.spiral.kinks()
pub live is_held = @cord.is_held()
pub live can_undo = @cord.can_undo()

pub live puzzle = @attempt?.puzzle
pub live has_twirls = allows_twirls(@attempt)
pub live can_hang = allows_hanging(@attempt)

tested claim is_within_limits(@attempt, @cord.winding)
tested claim if @attempt is some(attempt) { attempt.has_noticed(@cord) }

pub live done = @call.done
pub live next = @call.next()
pub live heard = if @attempt is some(attempt) { attempt.heard() } else { @call.heard() }
pub live advice = @call.advice(@cord)
pub live seconds_on_hold = @attempt?.seconds() else @call.seconds.floor().to_int_clamped()

// A short stage has no room above the receiver.
pub live is_stage_short = @camera.stage.y < 320.0

// Where on the stage the call's words come from: above the earpiece, or beside it if it's hanging.
pub live earpiece =
  @camera.to_stage(@cord.earpiece() + if @is_held { spot(0.0, -48.0) } else { spot(52.0, 0.0) })

fn opening_cord() -> Cord { @attempt?.puzzle.cord() else played_with() }

// The call opens on a cord that someone has been twirling for a few seconds.
fn played_with() -> Cord {
  var fresh = Cord()
  fresh.carry_to(together)
  for _ in 0..6 { fresh.twirl(:left) }
  fresh.run(840)
  fresh
}

// All that the player does to the cord goes through here. A puzzle has to hear at once of anything
// that breaks its second, in case that's undone before the next tick.
fn change_cord(change: fn(edit Cord)) {
  change(edit @cord)
  if edit @attempt is some(attempt) { attempt.notice(@cord) }
}
