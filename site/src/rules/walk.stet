// A walk is one game: five hillsides, answered in order.
import json { Json }
import ./hillsides { Hillside }
import ./planting { WalkNumber }
import ./round { Round }
import ./score { Guess, Score }

pub type Walk { pub readonly number: WalkNumber, pub readonly guesses: List<Guess> }
  claim @guesses.size <= Hillside.all.size

pub Walk is Json

pub fn Walk.new(number: WalkNumber) -> Walk { Walk { number, guesses: [] } }

// The hillside that's to be answered next, unless the walk is over.
pub fn Walk.ahead(self) -> Hillside? { Hillside.all.get(@guesses.size) }

// A hillside counts once, and only in its turn.
pub fn Walk.record(edit self, hillside: Hillside, guess: Guess) {
  claim if Int(hillside) == old @guesses.size {
    @guesses == old @guesses + [guess]
  } else {
    identical(self, old self)
  }

  if @ahead() == hillside { @guesses.push(guess) }
}

pub fn Walk.scores(self) -> List<Score> {
  List.filled_by(
    @guesses.size,
    i => score.judge(planting.plant(@number, Hillside.all[i]), @guesses[i]),
  )
}

// A hillside that has been answered can only be replayed.
pub fn Walk.round_on(self, hillside: Hillside) -> Round {
  farm = planting.plant(@number, hillside)
  if @guesses.get(Int(hillside)) is some(guess) { Round.replay(farm, guess) } else { Round(farm) }
}
