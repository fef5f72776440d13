// The buttons under the stage. Between them they can do whatever the notepad asks for.
import icons { Icon }

import ./play
import ./spiral { Handedness }

pub view Controls() {
  <div class="controls" role="group" aria-label="Play with the cord">
    <TwirlButton handedness={:left}/>
    <TwirlButton handedness={:right}/>
    <button on.click={play.pull_straight()}>
      <Icon name={icons.unfold_horizontal}/>
      "Pull straight"
    </button>
    <button on.click={play.bring_together()}>
      <Icon name={icons.fold_horizontal}/>
      "Ends together"
    </button>
    <button disabled={play.kinks.is_empty()} on.click={play.chase_a_kink()}>
      <Icon name={icons.pointer}/>
      "Chase a kink"
    </button>
    <HangButton/>
    <UndoButton/>
  </div>
}

// Each button that can change the turns or take back a move is a view of its own, so that
// app.stet's claims can name it.

view TwirlButton(handedness: Handedness) {
  live can_twirl = play.has_twirls and play.cord.winding.can_twirl(handedness)

  <button disabled={not @can_twirl} on.click={play.twirl(handedness)}>
    <Icon name={if handedness == :left { icons.rotate_ccw } else { icons.rotate_cw }}/>
    "Twirl {handedness.name}"
  </button>
}

view HangButton() {
  <button disabled={not play.can_hang} on.click={play.hang_or_pick_up()}>
    <Icon name={if play.is_held { icons.arrow_down_to_line } else { icons.hand }}/>
    if play.is_held { "Let it hang" } else { "Pick it up" }
  </button>
}

view UndoButton() {
  <button disabled={not play.can_undo} on.click={play.undo()}>
    <Icon name={icons.undo_2}/>
    "Undo"
  </button>
}

pub view NewCordButton() {
  <button class="ghost small" on.click={play.new_cord()}>
    <Icon name={icons.sparkles}/>
    "New cord"
  </button>
}
