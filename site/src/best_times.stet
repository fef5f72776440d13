// The best times, which the browser keeps across visits and shares between its tabs.
import storage

import ./puzzle { Puzzle }
import ./times { Time }

live kept = storage.records<Time>("times", shows_notice: false)

// The usual notice would cover the buttons on a phone, so the list says this instead.
pub live has_failed = @kept.has_failed

pub fn of(puzzle: Puzzle) -> Int? { times.best(@kept.all.values(), puzzle) }

pub fn offer(time: Time) {
  if of(time.puzzle) is some(best) and best <= time.seconds { return }
  @kept.set(time.key(), time)
}
