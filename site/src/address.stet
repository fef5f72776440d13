// The page's address names the puzzle that's being played, so that it can be sent to a friend.
import router

import ./puzzle { Puzzle, numbered }

pub live named = router.query("puzzle")

pub fn puzzle() -> Puzzle? { numbered(try @named) }

// This adds nothing to the history, so Back never swaps the cord.
pub fn name(playing: Puzzle?) {
  number = playing.map(it => "{it.number()}")
  if number == @named { return }
  if number is some(it) { router.replace("/?puzzle={it}") } else { router.replace("/") }
}
