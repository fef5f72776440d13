// The pad by the phone, and the advice on how to do the next thing on it.
import icons { Icon }

import ./call { Pastime }
import ./play

pub view Notepad() {
  <section class="notepad">
    <h2>"While you wait"</h2>
    <ol>
      for pastime in Pastime.all {
        is_done = play.done.has(pastime)
        <li class.done={is_done} class.next={play.next == pastime}>
          <span class="box" role="img" aria-label={if is_done { "Done" } else { "To do" }}>
            if is_done { <Icon name={icons.check}/> }
          </span>
          <span class="title">{pastime.title}</span>
        </li>
      }
    </ol>
  </section>
}

pub view Advice() {
  <p class="advice" role="status">{play.advice}</p>
}
