// What counts as one move, and Undo.
import ./game
import ./rules/score { Pick }
import ./scene/sketching

// Makes a change to the answer, as one move.
pub fn make(change: fn()) {
  before = game.attempt(sketching.placement)
  change()
  game.note_move(before, game.attempt(sketching.placement))
}

pub fn choose(pick: Pick) { make(() => game.choose(pick)) }

pub fn undo() {
  if game.take_back(sketching.placement) is some(place) { sketching.put_back(place) }
}
