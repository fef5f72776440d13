// What a cord remembers for Undo.
import ./winding { Winding }

pub type Memory {
  // How the cord was wound just before its last move, which is what Undo goes back to.
  pub readonly before_move: Winding? = none,
  // How it was wound when a finger last took a kink, until that finger shifts one and makes a move.
  pub readonly before_touch: Winding? = none,
}

pub fn Memory.new() -> Memory { Memory {} }

// A finger has come down. If it's on a kink, this may be the start of a move.
pub fn Memory.note_touch(edit self, winding: Winding, is_on_kink: Bool) {
  @before_touch = if is_on_kink { winding } else { none }
}

// A touch becomes the last move once it has shifted a kink.
pub fn Memory.note_push(edit self, winding: Winding) {
  if @before_touch is some(before) and before.spiral != winding.spiral {
    @before_move = @before_touch.take()
  }
}

pub fn Memory.forget_move(edit self) { @before_move = none }
