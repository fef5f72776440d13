// The puzzles' part of the page.
import widgets/menus

import ./play
import ./puzzle { Puzzle }

// This takes the place of the advice and the notepad.
pub view Brief(puzzle: Puzzle, twirls_left: Int) {
  <section class="brief" aria-label="This puzzle">
    <div class="words">
      <h2>"{puzzle.number()}. {puzzle.title}"</h2>
      <p class="goal">{puzzle.goal()}</p>
      <p class="twirls" role="status">
        "{if twirls_left == 0 { "No twirls" } else { twirls_left.with_noun("twirl", "twirls") }} left"
      </p>
    </div>
    <div class="actions">
      <menus.Popover popup_label="How it’s done" popup_class="hint" key={puzzle}>
        view label() { "Hint" }
        <p>{puzzle.hint()}</p>
      </menus.Popover>
      <StartButton puzzle={puzzle}>"Start again"</StartButton>
      <LeaveButton/>
    </div>
  </section>
}

// The buttons that swap the cord are views of their own, so that app.stet's claims can name them.

view StartButton(puzzle: Puzzle, children: view(), ...button) {
  <button on.click={play.start(puzzle)} ...>children()</button>
}

view LeaveButton() {
  <button on.click={play.leave_puzzle()}>"Leave the puzzle"</button>
}
