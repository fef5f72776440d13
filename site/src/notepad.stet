// The pad by the phone, and the words that go with the call.
import icons { Icon }

import ./call { Pastime }
import ./play

pub view Notepad() {
  <section class="notepad">
    <h2>"While you wait"</h2>
    <ol>
      for pastime in Pastime.all {
        is_done = play.done.has(pastime)
        <li class.done={is_done} class.next={play.next == pastime}>
          <span class="box" role="img" aria-label={if is_done { "Done" } else { "To do" }}>
            if is_done { <Icon name={icons.check}/> }
          </span>
          <span class="title">{pastime.title}</span>
        </li>
      }
    </ol>
  </section>
}

pub view Advice() {
  <p class="advice" role="status">{play.advice}</p>
}

pub fn as_time(seconds: Int) -> Text { "{seconds / 60}:{(seconds % 60).zero_pad(2)}" }

// A short stage has no room above the receiver, so the bubble goes beside it. If it's narrow too,
// the timer takes two lines to keep to its corner.
live is_stage_short = play.camera.stage.y < 320.0
live is_timer_narrow = @is_stage_short and play.camera.stage.x < 480.0

pub view Timer() {
  <p class="timer" class.narrow={@is_timer_narrow} role="timer">
    <Icon name={icons.phone}/>
    "On hold {as_time(play.seconds_on_hold)}"
  </p>
}

// These are in pixels, and are on the generous side. The timer's and the result's include margins.
const wide_timer_width = 170.0
const narrow_timer_width = 66.0
const silent_bubble_width = 48.0
const widest_bubble = 240.0
const result_height = 68.0

// This is in the scene's own units, and clears the earpiece's rim.
const beside_earpiece = 56.0

// What comes out of the earpiece. The bubble opens toward the side of the stage that has room.
pub view Bubble() {
  live aside = if @is_stage_short and play.is_held {
    beside_earpiece * play.camera.zoom
  } else {
    0.0
  }

  live is_leftward = play.earpiece.x > 0.6 * play.camera.stage.x
  live timer_width = if @is_timer_narrow { narrow_timer_width } else { wide_timer_width }
  live width = if play.heard is none { silent_bubble_width } else { widest_bubble }
  live right_edge = play.earpiece.x + if @is_leftward { -@aside } else { @aside + @width }
  live lowest = play.camera.stage.y - result_height
  live foot = if play.attempt?.is_solved() == true {
    min(play.earpiece.y, @lowest)
  } else {
    play.earpiece.y
  }

  // The bubble is at the foot of a column, which grows if it's too short for the words.
  <div
    class="column"
    class.leftward={@is_leftward}
    class.under-timer={@right_edge > play.camera.stage.x - @timer_width}
    style.left="{play.earpiece.x.round()}px"
    style.padding-left="{if @is_leftward { 0.0 } else { @aside.round() }}px"
    style.padding-right="{if @is_leftward { @aside.round() } else { 0.0 }}px"
    style.min-height="{max(@foot, 0.0).round()}px"
  >
    <p class="bubble" role="status">{play.heard else "…"}</p>
  </div>
}
