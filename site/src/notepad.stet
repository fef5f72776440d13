// The pad by the phone, and the words that go with the call.
import icons { Icon }

import ./call { Pastime }
import ./play

pub view Notepad() {
  <section class="notepad">
    <h2>"While you wait"</h2>
    <ol>
      for pastime in Pastime.all {
        is_done = play.done.has(pastime)
        <li class.done={is_done} class.next={play.next == pastime}>
          <span class="box" role="img" aria-label={if is_done { "Done" } else { "To do" }}>
            if is_done { <Icon name={icons.check}/> }
          </span>
          <span class="title">{pastime.title}</span>
        </li>
      }
    </ol>
  </section>
}

pub view Advice() {
  <p class="advice" role="status">{play.advice}</p>
}

pub view Timer() {
  <p class="timer" role="timer">
    <Icon name={icons.phone}/>
    "On hold {play.seconds_on_hold / 60}:{(play.seconds_on_hold % 60).zero_pad(2)}"
  </p>
}

// What comes out of the earpiece. The bubble opens toward the side of the stage that has room.
pub view Bubble() {
  // Near the top of the stage, it stays low enough for its words to fit.
  live bottom = max(play.earpiece.y, if play.heard is none { 40.0 } else { 84.0 })

  <p
    class="bubble"
    class.leftward={play.earpiece.x > 0.6 * play.view.stage.x}
    role="status"
    style.left="{play.earpiece.x.round()}px"
    style.top="{@bottom.round()}px"
  >
    {play.heard else "…"}
  </p>
}
