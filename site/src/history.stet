// The moves that Undo can take back. They last for one visit to a hillside.
import ./game
import ./rules/moves { Attempt, Moves }
import ./scene/arrows { Placement }

var moves_made = Moves<Placement>.new()

// A page that Back woke can begin a new visit in the middle of a move, which is still kept. A task
// would clear the older moves too late for that, so they're marked with their visit.
var made_in_visit = 0

pub live can_undo = @made_in_visit == game.visits and @moves_made.can_take_back(game.question)

// A replay has nothing to take back.
tested claim not @can_undo or game.is_answering

pub fn note(before: Attempt<Placement>, after: Attempt<Placement>) {
  if @made_in_visit != game.visits {
    @moves_made = Moves<Placement>.new()
    @made_in_visit = game.visits
  }

  @moves_made.note(before, after)
}

pub fn take_back() {
  // If a later page has saved anything, these moves are no longer the last.
  game.catch_up()
  if not @can_undo { return }
  if @moves_made.take_back(game.attempt) is some(earlier) { game.restore(earlier) }
}
