// The moves that are made in one go, and Undo. A drag is a move too, which dragging.stet notes.
import ./dragging
import ./game
import ./history
import ./rules/score { Pick }

// Makes a change to the answer, as one move.
pub fn make(change: fn()) {
  before = dragging.settled()
  change()
  history.note(before, dragging.settled())
}

pub fn choose(pick: Pick) { make(() => game.choose(pick)) }

pub fn undo() {
  if not dragging.is_under_way { history.take_back() }
}
