import icons { Icon }

import ./controls { Controls }
import ./ledger { Ledger }
import ./play
import ./stage { Stage }

view Page() {
  <main class="dark">
    <header class="masthead">
      <h1>"On Hold With a Cord"</h1>
      <p>"Neither of you is going to speak first."</p>
    </header>
    <div class="stage"><Stage/></div>
    <Controls/>
    <aside>
      <Ledger/>
      <footer>
        <button class="ghost small" on.click={play.new_cord()}>
          <Icon name={icons.sparkles}/>
          "New cord"
        </button>
      </footer>
    </aside>
  </main>
}
