// The bubble that shows what comes out of the earpiece.
import ./play
import ./timer

// These are in pixels, and are on the generous side. The result's includes its margins.
const silent_bubble_width = 48.0
const widest_bubble = 240.0
const result_height = 68.0

// This is in the scene's own units, and clears the earpiece's rim.
const beside_earpiece = 56.0

// It opens toward the side of the stage that has room. On a short stage, it goes beside the
// earpiece.
pub view Bubble() {
  live aside = if play.is_stage_short and play.is_held {
    beside_earpiece * play.camera.zoom
  } else {
    0.0
  }

  live is_leftward = play.earpiece.x > 0.6 * play.camera.stage.x
  live width = if play.heard is none { silent_bubble_width } else { widest_bubble }
  live right_edge = play.earpiece.x + if @is_leftward { -@aside } else { @aside + @width }
  live lowest = play.camera.stage.y - result_height
  live foot = if play.attempt?.is_solved() == true {
    min(play.earpiece.y, @lowest)
  } else {
    play.earpiece.y
  }

  // The bubble is at the foot of a column, which grows if it's too short for the words.
  <div
    class="column"
    class.leftward={@is_leftward}
    class.under-timer={@right_edge > play.camera.stage.x - timer.width}
    style.left="{play.earpiece.x.round()}px"
    style.padding-left="{if @is_leftward { 0.0 } else { @aside.round() }}px"
    style.padding-right="{if @is_leftward { @aside.round() } else { 0.0 }}px"
    style.min-height="{max(@foot, 0.0).round()}px"
  >
    <p class="bubble" role="status">{play.heard else "…"}</p>
  </div>
}
