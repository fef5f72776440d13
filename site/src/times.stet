// The times in which puzzles have been solved.
//
// A browser has no lock on its storage, so two tabs could each overwrite the other's time. Instead
// a time is never changed or removed. Each has a key of its own, and the best is the least of them.
import json { Json }

import ./puzzle { Puzzle }

// It takes a second for a goal to count.
pub data Time { puzzle: Puzzle, seconds: Int } where seconds >= 1
pub Time is Json

pub fn Time.key(self) -> Text { "{@puzzle.number()}-{@seconds}" }

pub fn best(times: [Time], puzzle: Puzzle) -> Int? {
  claim if result is some(seconds) {
    any time in times { time.puzzle == puzzle and time.seconds == seconds }
  }

  claim every time in times {
    if time.puzzle == puzzle { result is some(seconds) and seconds <= time.seconds }
  }

  times.filter(time => time.puzzle == puzzle).map(time => time.seconds).min()
}

// Whatever other times are saved, and in whatever order, no best time is lost or made worse.
pub proof fn more_times_do_no_harm(before: [Time], after: [Time], puzzle: Puzzle) {
  require every time in before { after.has(time) }
  claim if best(before, puzzle) is some(was) { best(after, puzzle) is some(now) and now <= was }
}

// Saving one time can't replace a different one.
pub proof fn keys_differ(first: Time, second: Time) {
  claim first == second or first.key() != second.key()
}
