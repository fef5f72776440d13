import icons { Icon }
import widgets/shortcuts

import ./commands
import ./controls { Controls, NewCordButton }
import ./cord { Cord }
import ./help { Help }
import ./ledger { Ledger, Summary }
import ./notepad { Advice, Bubble, Notepad, Timer }
import ./paint/marks
import ./path
import ./play
import ./stage { Stage }

// There are three ways to change the turns in a held cord, and no other handler or task may use
// them. A twirl comes only from the wheel, a twirl button or a key.
claim never uses Cord.twirl except [play.twirl, play.played_with]
claim never uses play.twirl except [play.turn_wheel, controls.TwirlButton, commands.run]

// The receiver is dropped only by its button or a key.
claim never uses Cord.let_go except [play.hang_or_pick_up]
claim never uses play.hang_or_pick_up except [controls.HangButton, commands.run]

// The cord is swapped only by its button.
claim never uses Cord.new except [play.new_cord, play.played_with]
claim never uses play.new_cord except [controls.NewCordButton]

// A path is laid afresh only for a new cord. After that, only a frame's passing time moves it.
claim never uses path.Path.through except [Cord.new]
claim never uses Cord.tick except [play.advance, play.played_with]

// Rings and labels are painted only by the functions that claim to put them at kinks.
claim never uses marks.paint_ring except [marks.paint_rings]
claim never uses marks.paint_label except [marks.paint_labels]

view Page() {
  var keys = shortcuts.Listener()
  var shows_help = false

  fn press(event: KeyEvent) {
    action = @keys.press(event, commands.all) else return

    // A key that's held down would drop the receiver and snatch it back, over and over.
    if not (event.repeat and action == :hang) { commands.run(action) }
  }

  <main class="dark" on.keydown={press(event)}>
    <header class="masthead">
      <h1>"On Hold With a Cord"</h1>
      <p>"Neither of you is going to speak first."</p>
    </header>
    <div class="stage">
      <Stage/>
      <Timer/>
      <Bubble/>
    </div>
    <Summary/>
    <Advice/>
    <Controls/>
    <aside>
      <Ledger/>
      <Notepad/>
      <p class="gestures">
        "Drag the receiver, a kink or the cord itself. Scroll over them to twirl."
      </p>
      <footer>
        <button class="ghost small" on.click={@shows_help = true}>
          <Icon name={icons.circle_question_mark}/>
          "How it works"
        </button>
        <NewCordButton/>
      </footer>
    </aside>
    if @shows_help { <Help on.close={@shows_help = false}/> }
  </main>
}
