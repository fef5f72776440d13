// The timer in the corner of the stage.
import icons { Icon }

import ./play

pub fn as_time(seconds: Int) -> Text { "{seconds / 60}:{(seconds % 60).zero_pad(2)}" }

// On a stage that's short and narrow, the timer takes two lines to keep to its corner.
live is_narrow = play.is_stage_short and play.camera.stage.x < 480.0

// This is in pixels. It includes the margins, and is on the generous side.
pub live width = if @is_narrow { 66.0 } else { 170.0 }

pub view Timer() {
  <p class="timer" class.narrow={@is_narrow} role="timer">
    <Icon name={icons.phone}/>
    "On hold {as_time(play.seconds_on_hold)}"
  </p>
}
