import icons { Icon }
import widgets/shortcuts

import ./commands
import ./controls { Controls }
import ./help { Help }
import ./ledger { Ledger }
import ./notepad { Advice, Bubble, Notepad, Timer }
import ./play
import ./stage { Stage }

view Page() {
  var keys = shortcuts.Listener()
  var shows_help = false

  fn press(event: KeyEvent) {
    action = @keys.press(event, commands.all) else return

    // A key that's held down would drop the receiver and snatch it back, over and over.
    if not (event.repeat and action == :hang) { commands.run(action) }
  }

  <main class="dark" on.keydown={press(event)}>
    <header class="masthead">
      <h1>"On Hold With a Cord"</h1>
      <p>"Neither of you is going to speak first."</p>
    </header>
    <div class="stage">
      <Stage/>
      <Timer/>
      <Bubble/>
    </div>
    <Advice/>
    <Controls/>
    <aside>
      <Ledger/>
      <Notepad/>
      <p class="gestures">
        "Drag the receiver, a kink or the cord itself. Scroll over them to twirl."
      </p>
      <footer>
        <button class="ghost small" on.click={@shows_help = true}>
          <Icon name={icons.circle_question_mark}/>
          "How it works"
        </button>
        <button class="ghost small" on.click={play.new_cord()}>
          <Icon name={icons.sparkles}/>
          "New cord"
        </button>
      </footer>
    </aside>
    if @shows_help { <Help on.close={@shows_help = false}/> }
  </main>
}
