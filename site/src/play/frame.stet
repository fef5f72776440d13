// What happens in each frame.
part of play

// Time that has passed, but doesn't yet make a whole tick.
var seconds_owed = 0.0

pub fn advance(seconds: F64) -> Time? {
  claim keeps_turns(old @cord.winding, @cord.winding)
  claim if is_within_limits(old @attempt, old @cord.winding) {
    is_within_limits(@attempt, @cord.winding)
  }

  // One run of ticks takes the cord from the last frame's shape to this one's.
  claim Cord.run.calls.size + Attempt.run.calls.size == 1
  claim before Cord.run(start, _) { start.rod.path == old @cord.rod.path }
  claim every Cord.run(end, _) returned _ { end.rod.path == @cord.rod.path }
  claim before Attempt.run(_, start, _) { start.rod.path == old @cord.rod.path }
  claim before Attempt.run(_, start, _) { start.winding.spiral == old @cord.winding.spiral }
  claim every Attempt.run(_, end, _) returned _ { identical(end, @cord) }

  // It gives a time just when this frame has solved a puzzle, and that's the time on the page.
  claim if old @attempt is some(before)
      and not before.is_solved()
      and @attempt is some(after)
      and after.is_solved() {
    result is some(time) and time.puzzle == before.puzzle and time.seconds == after.seconds()
  } else {
    result is none
  }

  // During a puzzle, the call's notepad and timer stand still, and so does its cord.
  claim if old @attempt is not none { identical(@call, old @call) }
  claim identical(@set_aside, old @set_aside)

  if @receiver_drag is some(drag) { lead_receiver(drag) }
  if @finger_drag is some(drag) { lead_finger(drag) }
  @seconds_owed += seconds
  ticks = (@seconds_owed / tick_seconds).floor()
  @seconds_owed -= ticks * tick_seconds
  var solved_in: Time? = none
  if edit @attempt is some(attempt) {
    was_solved = attempt.is_solved()
    attempt.run(edit @cord, ticks.to_int_clamped())
    if attempt.is_solved() and not was_solved {
      solved_in = Time { puzzle: attempt.puzzle, seconds: attempt.seconds() }
    }
  } else {
    @cord.run(ticks.to_int_clamped())
    @call.watch(@cord, seconds)
  }

  @camera.follow(@cord, seconds, @is_dragging)
  solved_in
}

pub fn resize(stage: Spot) {
  claim keeps_turns(old @cord.winding, @cord.winding)

  if stage != @camera.stage { @camera = Camera(@cord, stage) }
}
