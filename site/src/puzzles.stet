// The puzzles' part of the page.
import icons { Icon }
import widgets/dialog
import widgets/floating
import widgets/menus

import ./best_times
import ./play
import ./puzzle { Puzzle }
import ./timer { as_time }

pub view PuzzleList(on.close) {
  <dialog.Dialog class="puzzle-list" aria-label="Puzzles" on.close={on.close()}>
    <header>
      <h2>"Puzzles"</h2>
      <button class="ghost icon" aria-label="Close" on.click={on.close()}>
        <Icon name={icons.x}/>
      </button>
    </header>
    if best_times.has_failed {
      <p class="unsaved">"This browser couldn’t save your best time."</p>
    }
    <ol>
      for puzzle in Puzzle.all {
        <li>
          <StartButton
            puzzle={puzzle}
            class="plain"
            aria-current={if play.puzzle == puzzle { "true" }}
            on.click={on.close()}
          >
            <b>{puzzle.heading()}</b>
            <small>{puzzle.goal()}</small>
            if best_times.of(puzzle) is some(seconds) {
              <span class="best">"Best {as_time(seconds)}"</span>
            }
          </StartButton>
        </li>
      }
    </ol>
  </dialog.Dialog>
}

// This takes the place of the advice and the notepad.
pub view Brief(puzzle: Puzzle, twirls_left: Int, on.choose) {
  <section class="brief" aria-label="This puzzle">
    <div class="words">
      <h2>{puzzle.heading()}</h2>
      <p class="goal">{puzzle.goal()}</p>
      <p class="twirls" role="status">
        "{if twirls_left == 0 { "No twirls" } else { twirls_left.with_noun("twirl", "twirls") }} left"
      </p>
    </div>
    <div class="actions">
      <menus.Popover
        popup_label="How it’s done"
        popup_class="hint"
        placement={floating.Placement { side: :top }}
        key={puzzle}
      >
        view label() { "Hint" }
        <p>{puzzle.hint()}</p>
      </menus.Popover>
      <StartButton puzzle={puzzle}>"Start again"</StartButton>
      <button on.click={on.choose()}>"Puzzles"</button>
      <LeaveButton/>
    </div>
  </section>
}

// This lies over the foot of the stage, so that nothing moves when a puzzle is solved.
pub view Result() {
  <div class="result" role="status">
    if play.attempt is some(attempt) and attempt.is_solved() {
      <p>"Solved in {as_time(attempt.seconds())}"</p>
      if attempt.puzzle.next() is some(next) {
        <StartButton puzzle={next}>"Next puzzle"</StartButton>
      }
    }
  </div>
}

// The buttons that swap the cord are views of their own, so that app.stet's claims can name them.

view StartButton(puzzle: Puzzle, children: view(), ...button) {
  <button on.click={play.start(puzzle)} ...>children()</button>
}

view LeaveButton() {
  <button on.click={play.leave_puzzle()}>"Leave the puzzle"</button>
}
