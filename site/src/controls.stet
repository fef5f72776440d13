// The buttons under the stage. Between them they can do whatever the notepad asks for.
import icons { Icon }

import ./play

pub view Controls() {
  <div class="controls" role="group" aria-label="Play with the cord">
    <button disabled={not play.toy.winding.can_twirl(:left)} on.click={play.twirl(:left)}>
      <Icon name={icons.rotate_ccw}/>
      "Twirl left"
    </button>
    <button disabled={not play.toy.winding.can_twirl(:right)} on.click={play.twirl(:right)}>
      <Icon name={icons.rotate_cw}/>
      "Twirl right"
    </button>
    <button on.click={play.pull_straight()}>
      <Icon name={icons.unfold_horizontal}/>
      "Pull straight"
    </button>
    <button on.click={play.bring_together()}>
      <Icon name={icons.fold_horizontal}/>
      "Ends together"
    </button>
    <button disabled={play.kinks.is_empty()} on.click={play.shoo_a_kink()}>
      <Icon name={icons.pointer}/>
      "Chase a kink"
    </button>
    <button on.click={play.hang_or_pick_up()}>
      <Icon name={if play.is_held { icons.arrow_down_to_line } else { icons.hand }}/>
      if play.is_held { "Let it hang" } else { "Pick it up" }
    </button>
  </div>
}
