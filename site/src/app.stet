import icons { Icon }
import widgets/shortcuts

import ./address
import ./attempt { Attempt }
import ./best_times
import ./bubble { Bubble }
import ./commands
import ./controls { Controls, NewCordButton }
import ./cord { Cord }
import ./help { Help }
import ./ledger { Ledger, Summary }
import ./notepad { Advice, Notepad }
import ./paint/marks
import ./path
import ./play
import ./puzzle { Puzzle }
import ./puzzles { Brief, PuzzleList, Result }
import ./stage { Stage }
import ./timer { Timer }
import ./winding

// There are three ways to change the turns in a held cord, and no other handler or task may use
// them. A twirl comes only from the wheel, a twirl button or a key.
claim never uses Cord.twirl except [play.twirl, play.played_with]
claim never uses play.twirl except [play.turn_wheel, controls.TwirlButton, commands.run]

// The receiver is dropped only by its button or a key.
claim never uses Cord.let_hang except [play.hang_or_pick_up]
claim never uses play.hang_or_pick_up except [controls.HangButton, commands.run]

// The cord is swapped only by its button, or by those that start and leave a puzzle.
claim never uses Cord.new except [play.new_cord, play.played_with, Puzzle.cord]
claim never uses play.new_cord except [controls.NewCordButton]
claim never uses Puzzle.cord except [play.start, play.opening_cord]
claim never uses play.start except [puzzles.StartButton]
claim never uses play.leave_puzzle except [puzzles.LeaveButton]

// A move is taken back only by Undo's button or a key.
claim never uses winding.Winding.restore except [Cord.undo]
claim never uses Cord.undo except [play.undo]
claim never uses play.undo except [controls.UndoButton, commands.run]

// A path is laid afresh only for a new cord. After that, only a frame's passing time moves it.
claim never uses path.Path.through except [Cord.new]
claim never uses Cord.tick except [play.advance, play.played_with]

// Only a frame's passing time can solve a puzzle, or save a time.
claim never uses Attempt.run except [play.advance]
claim never uses best_times.offer except [stage.animate]

// Rings and labels are painted only by the functions that claim to put them at kinks.
claim never uses marks.paint_ring except [marks.paint_rings]
claim never uses marks.paint_label except [marks.paint_labels]

task name_the_puzzle {
  restart on play.puzzle, address.named

  address.name(play.puzzle)
}

view Page() {
  var keys = shortcuts.Listener()
  var shows_help = false
  var shows_puzzles = false

  fn press(event: KeyEvent) {
    action = @keys.press(event, commands.all) else return
    commands.run(action, event.repeat)
  }

  <main class="dark" class.puzzling={play.puzzle is not none} on.keydown={press(event)}>
    <header class="masthead">
      <h1>"On Hold With a Cord"</h1>
      <p>"Neither of you is going to speak first."</p>
    </header>
    <div class="stage">
      <Stage/>
      <Timer/>
      <Bubble/>
      <Result/>
    </div>
    <Summary/>
    if play.attempt is some(attempt) {
      <Brief
        puzzle={attempt.puzzle}
        twirls_left={attempt.twirls_left}
        on.choose={@shows_puzzles = true}
      />
    } else {
      <Advice/>
      <button class="to-puzzles" on.click={@shows_puzzles = true}>
        <Icon name={icons.puzzle}/>"Puzzles"
      </button>
    }
    <Controls/>
    <aside>
      <Ledger/>
      if play.puzzle is none { <Notepad/> }
      <p class="gestures">
        "Drag the receiver, a kink or the cord itself. Scroll over them to twirl."
      </p>
      <footer>
        <button class="ghost small" on.click={@shows_help = true}>
          <Icon name={icons.circle_question_mark}/>
          "How it works"
        </button>
        if play.puzzle is none { <NewCordButton/> }
      </footer>
    </aside>
    if @shows_help { <Help on.close={@shows_help = false}/> }
    if @shows_puzzles { <PuzzleList on.close={@shows_puzzles = false}/> }
  </main>
}
