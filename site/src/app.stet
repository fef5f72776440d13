import icons { Icon }

import ./controls { Controls }
import ./ledger { Ledger }
import ./notepad { Advice, Bubble, Notepad, Timer }
import ./play
import ./stage { Stage }

view Page() {
  <main class="dark">
    <header class="masthead">
      <h1>"On Hold With a Cord"</h1>
      <p>"Neither of you is going to speak first."</p>
    </header>
    <div class="stage">
      <Stage/>
      <Timer/>
      <Bubble/>
    </div>
    <Advice/>
    <Controls/>
    <aside>
      <Ledger/>
      <Notepad/>
      <footer>
        <button class="ghost small" on.click={play.new_cord()}>
          <Icon name={icons.sparkles}/>
          "New cord"
        </button>
      </footer>
    </aside>
  </main>
}
