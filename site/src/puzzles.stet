// The puzzles' part of the page.
import widgets/menus

import ./notepad { as_time }
import ./play
import ./puzzle { Puzzle }

// This takes the place of the advice and the notepad.
pub view Brief(puzzle: Puzzle, twirls_left: Int) {
  <section class="brief" aria-label="This puzzle">
    <div class="words">
      <h2>"{puzzle.number()}. {puzzle.title}"</h2>
      <p class="goal">{puzzle.goal()}</p>
      <p class="twirls" role="status">
        "{if twirls_left == 0 { "No twirls" } else { twirls_left.with_noun("twirl", "twirls") }} left"
      </p>
    </div>
    <div class="actions">
      <menus.Popover popup_label="How it’s done" popup_class="hint" key={puzzle}>
        view label() { "Hint" }
        <p>{puzzle.hint()}</p>
      </menus.Popover>
      <StartButton puzzle={puzzle}>"Start again"</StartButton>
      <LeaveButton/>
    </div>
  </section>
}

// This lies over the foot of the stage, so that nothing moves when a puzzle is solved.
pub view Result() {
  <div class="result" role="status">
    if play.attempt is some(attempt) and attempt.is_solved() {
      <p>"Solved in {as_time(attempt.seconds())}"</p>
      if attempt.puzzle.next() is some(next) { <StartButton puzzle={next}>"Next puzzle"</StartButton> }
    }
  </div>
}

// The buttons that swap the cord are views of their own, so that app.stet's claims can name them.

view StartButton(puzzle: Puzzle, children: view(), ...button) {
  <button on.click={play.start(puzzle)} ...>children()</button>
}

view LeaveButton() {
  <button on.click={play.leave_puzzle()}>"Leave the puzzle"</button>
}
