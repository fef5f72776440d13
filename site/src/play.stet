// The page's state: the cord, and the view of it.
import ./camera { Camera }
import ./cord { Cord, at_ease, reach, together }
import ./geometry { Spot, spot }
import ./rod { tick_seconds }
import ./spiral { Hand }

pub var toy = played_with()
pub var view = Camera(Cord(), spot(960.0, 720.0))

// Time that has passed, but doesn't yet make a whole tick.
var seconds_owed = 0.0

pub live tally = @toy.winding.tally()
pub live kinks = @toy.winding.spiral.kinks()
pub live is_held = @toy.is_held()

// The page opens on a cord that someone has been twirling for a few seconds.
fn played_with() -> Cord {
  var fresh = Cord()
  fresh.carry_to(together)
  for _ in 0..6 { fresh.twirl(:left) }
  fresh.run(840)
  fresh
}

pub fn advance(seconds: F64) {
  @seconds_owed += seconds
  ticks = (@seconds_owed / tick_seconds).floor()
  @seconds_owed -= ticks * tick_seconds
  @toy.run(ticks.to_int_clamped())
  @view.follow(@toy, seconds, false)
}

pub fn resize(stage: Spot) {
  if stage != @view.stage { @view = Camera(@toy, stage) }
}

pub fn twirl(hand: Hand) { @toy.twirl(hand) }
pub fn bring_together() { @toy.carry_to(together) }
pub fn shoo_a_kink() { @toy.shoo_a_kink() }

// The pull is toward the far corner of the stage, where there's the most room.
pub fn pull_straight() {
  @toy.carry_to(spot(@view.stage.x, 0.6 * @view.stage.y).normalize_or_zero() * reach)
}

pub fn hang_or_pick_up() {
  if @toy.is_held() { @toy.let_go() } else { @toy.carry_to(at_ease) }
}

pub fn new_cord() { @toy = Cord() }
