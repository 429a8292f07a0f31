// The moves that Undo can take back.
import extra/undo { History }
import ./compass { Bearing }
import ./hillsides { Hillside }
import ./planting { WalkNumber }
import ./score { Pick }

// What the player is being asked. The lock is final, so it ends one question and begins another.
pub data Question { walk: WalkNumber, hillside: Hillside, locked_arrow: Bearing? }

// An answer as it stood at some moment. `place` is where on the hill its arrow lay.
pub data Attempt<Place> { question: Question, arrow: Bearing?, pick: Pick?, place: Place }

// An arrow that was drawn for another question stays there.
pub fn Attempt.with_arrow_of<Place: Copy + Owned>(self, other: Attempt<Place>) -> Attempt<Place> {
  claim result.question == @question and result.pick == @pick
  claim result.arrow == if other.question == @question { other.arrow } else { @arrow }

  if other.question == @question { Attempt { ..other, pick: @pick } } else { self }
}

// The history has the answer from before each move, and they're all answers to this one question.
pub type Moves<Place> { question: Question?, history: History<Attempt<Place>> }
  // Undo goes back to the first move, however many there have been.
  claim @history.max_steps == Size.largest()

pub fn Moves.new<Place>() -> Moves<Place> {
  claim every question: Question { not result.can_take_back(question) }

  Moves { question: none, history: History<Attempt<Place>>.new(max_steps: Size.largest()) }
}

pub fn Moves.can_take_back(self, question: Question) -> Bool {
  @question == question and @history.can_undo()
}

// The question can change in the middle of a move, when a page that Back woke catches up.
pub fn Moves.note<Place: Copy + Equal + Owned>(
  edit self,
  before: Attempt<Place>,
  after: Attempt<Place>,
) {
  claim if before == after or before.question != after.question { identical(self, old self) }

  if before == after or before.question != after.question { return }
  if @question != before.question { @history.clear() }
  @question = before.question
  @history.record(before)
}

// Returns the answer as it was before the last move.
pub fn Moves.take_back<Place: Copy + Owned>(edit self, now: Attempt<Place>) -> Attempt<Place>? {
  claim (result is not none) == (old self).can_take_back(now.question)
  claim if result is none { identical(self, old self) } else { old @question == now.question }
  claim @question == old @question

  if not @can_take_back(now.question) { return none }
  var earlier = now
  @history.undo(edit earlier)
  earlier
}

// What Undo gives on `now` just after a move, and the moves that it leaves.
fn undone(
  moves: Moves<Int>,
  before: Attempt<Int>,
  after: Attempt<Int>,
  now: Attempt<Int>,
) -> (Attempt<Int>?, Moves<Int>) {
  var noted = moves
  noted.note(before, after)
  earlier = noted.take_back(now)
  (earlier, noted)
}

// Undo brings back just the answer from before the last move, and only where that was made. If it
// was the first move there, nothing is left from anywhere else.
pub proof fn last_move_comes_back(
  moves: Moves<Int>,
  before: Attempt<Int>,
  after: Attempt<Int>,
  now: Attempt<Int>,
) {
  require before != after and before.question == after.question

  spec outcome = undone(moves, before, after, now)
  claim if now.question == before.question { outcome.0 == before } else { outcome.0 is none }
  claim if outcome.0 is not none and moves.question != before.question {
    every question: Question { not outcome.1.can_take_back(question) }
  }
}
