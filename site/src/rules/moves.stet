// The moves that Undo can take back.
import extra/undo { History }
import ./compass { Bearing }
import ./hillsides { Hillside }
import ./planting { WalkNumber }
import ./score { Pick }

// What the player is being asked. The lock is final, so it ends one question and begins another.
pub data Question { walk: WalkNumber, hillside: Hillside, locked_arrow: Bearing? }

// An answer as it stood at some moment. `place` is where on the hill its arrow lay.
pub data Attempt<Place> { question: Question, arrow: Bearing?, pick: Pick?, place: Place }

// An arrow that was drawn for another question stays there.
pub fn Attempt.with_arrow_of<Place: Copy + Owned>(self, other: Attempt<Place>) -> Attempt<Place> {
  if other.question == @question { Attempt { ..other, pick: @pick } } else { self }
}

// The history has the answer from before each move, and they're all answers to this one question.
pub type Moves<Place> { question: Question?, history: History<Attempt<Place>> }

pub fn Moves.new<Place>() -> Moves<Place> {
  Moves { question: none, history: History<Attempt<Place>>.new(max_steps: Size.largest()) }
}

pub fn Moves.can_take_back(self, question: Question) -> Bool {
  @question == question and @history.can_undo()
}

// The question can change in the middle of a move, when a page that Back woke catches up.
pub fn Moves.note<Place: Copy + Equal + Owned>(
  edit self,
  before: Attempt<Place>,
  after: Attempt<Place>,
) {
  from before

  if before == after or before.question != after.question { return }
  if @question != before.question { @history.clear() }
  @question = before.question
  @history.record(before)
}

// Returns the answer as it was before the last move.
pub fn Moves.take_back<Place: Copy + Owned>(edit self, now: Attempt<Place>) -> Attempt<Place>? {
  if not @can_take_back(now.question) { return none }
  var earlier = now
  @history.undo(edit earlier)
  earlier
}
