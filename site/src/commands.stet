// What the keyboard can do. The help dialog lists the same commands.
import widgets/shortcuts { Command }

import ./geometry { spot }
import ./play

pub type Action =
  | twirl_left
  | twirl_right
  | pull
  | together
  | chase
  | hang
  | undo
  | nudge(right: Int, down: Int)

pub const all: List<Command<Action>> = [
  Command { id: :twirl_left, label: "Twirl left", keys: "a" },
  Command { id: :twirl_right, label: "Twirl right", keys: "d" },
  Command { id: :pull, label: "Pull straight", keys: "s" },
  Command { id: :together, label: "Ends together", keys: "e" },
  Command { id: :chase, label: "Chase a kink", keys: "c" },
  Command { id: :hang, label: "Let it hang, or pick it up", keys: "h" },
  Command { id: :undo, label: "Undo the last kink move", keys: "u" },
  Command { id: :nudge(-1, 0), label: "Carry it left", keys: "left" },
  Command { id: :nudge(1, 0), label: "Carry it right", keys: "right" },
  Command { id: :nudge(0, -1), label: "Carry it up", keys: "up" },
  Command { id: :nudge(0, 1), label: "Carry it down", keys: "down" },
]

pub fn run(action: Action, is_repeat: Bool) {
  claim before play.twirl(handedness) {
    action == if handedness == :left { :twirl_left } else { :twirl_right }
  }

  claim play.twirl.calls.size <= 1
  claim before play.hang_or_pick_up() { action == :hang }
  claim before play.undo() { action == :undo }

  // However long its key is held, one press starts one move, or drops the receiver once.
  claim if is_repeat {
    play.chase_a_kink never called and play.hang_or_pick_up never called
  }

  claim if action == :chase and not is_repeat { play.chase_a_kink.calls.size == 1 }

  if is_repeat and action is :chase | :hang { return }
  match action {
    :twirl_left => play.twirl(:left)
    :twirl_right => play.twirl(:right)
    :pull => play.pull_straight()
    :together => play.bring_together()
    :chase => play.chase_a_kink()
    :hang => play.hang_or_pick_up()
    :undo => play.undo()
    :nudge(right, down) => play.nudge(spot(F64(right), F64(down)) * 70.0)
  }
}
