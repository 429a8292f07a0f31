// A walk is one game: five hillsides, answered in order.
import json { Json }
import ./clues { Clue, clues_for, next_clue }
import ./hillsides { Hillside }
import ./planting { WalkNumber }
import ./round { Round }
import ./score { Guess, Score }

pub type Walk {
  pub readonly number: WalkNumber,
  pub readonly guesses: List<Guess>,
  // This is the only record of the clues, so what the page shows and what it charges can't differ.
  clues: Map<Hillside, List<Clue>> = Map(),
}
  claim @guesses.size <= Hillside.all.size
  // No method moves a walk to other farms, or changes or drops an answer that has been given.
  claim every method {
    @number == old @number
      and @guesses.size >= old @guesses.size
      and every i, guess in old @guesses { @guesses[i] == guess }
  }
  // Nor does any drop a clue, or add one to a hillside that isn't being asked about.
  claim every method {
    every hillside: Hillside {
      (every clue in (old self).clues_on(hillside) { @clues_on(hillside).has(clue) })
        and ((old self).ahead() == hillside or @clues_on(hillside) == (old self).clues_on(hillside))
    }
  }
  claim every method except [take_clue] { @clues == old @clues }

pub Walk is Json

pub fn Walk.new(number: WalkNumber) -> Walk {
  claim result.number == number and result.guesses.is_empty()
  claim every hillside: Hillside { result.clues_on(hillside).is_empty() }

  Walk { number, guesses: [] }
}

// The hillside that's to be answered next, unless the walk is over.
pub fn Walk.ahead(self) -> Hillside? {
  claim every hillside: Hillside { (result == hillside) == (Int(hillside) == @guesses.size) }

  Hillside.all.get(@guesses.size)
}

// A hillside counts once, and only in its turn.
pub fn Walk.record(edit self, hillside: Hillside, guess: Guess) {
  claim if Int(hillside) == old @guesses.size {
    @guesses == old @guesses + [guess]
  } else {
    identical(self, old self)
  }

  if @ahead() == hillside { @guesses.push(guess) }
}

pub fn Walk.clues_on(self, hillside: Hillside) -> List<Clue> { @clues.get(hillside) else [] }

// Until a hillside is answered it shows the clues that were taken, and then all of them or none.
pub fn Walk.clues_shown(self, hillside: Hillside, shows_working: Bool) -> List<Clue> {
  if Int(hillside) >= @guesses.size { return @clues_on(hillside) }
  if shows_working { clues_for(planting.plant(@number, hillside).seen) } else { [] }
}

// The clue is named, so a page that Back wakes can't buy one twice, or one that it didn't offer.
pub fn Walk.take_clue(edit self, hillside: Hillside, clue: Clue) {
  spec before = (old self).clues_on(hillside)
  spec is_next = next_clue(planting.plant(old @number, hillside).seen, before) == clue
  claim @clues_on(hillside)
    == if @ahead() == hillside and is_next { before + [clue] } else { before }
  claim @guesses == old @guesses

  next = next_clue(planting.plant(@number, hillside).seen, @clues_on(hillside))
  if @ahead() == hillside and next == clue { @clues.get_or_insert(hillside, []).push(clue) }
}

pub fn Walk.scores(self) -> List<Score> {
  claim result.size == @guesses.size
  claim every hillside: Hillside {
    if @guesses.get(Int(hillside)) is some(guess) {
      result[Int(hillside)]
        == score.judge(planting.plant(@number, hillside), guess, @clues_on(hillside))
    }
  }

  List.filled_by(
    @guesses.size,
    i => score.judge(
      planting.plant(@number, Hillside.all[i]),
      @guesses[i],
      @clues_on(Hillside.all[i]),
    ),
  )
}

// A hillside that has been answered can only be replayed.
pub fn Walk.round_on(self, hillside: Hillside) -> Round {
  claim result.farm == planting.plant(@number, hillside)
  claim if @guesses.get(Int(hillside)) is some(guess) {
    result.phase == :revealed(guess)
  } else {
    result.phase == :still
  }

  farm = planting.plant(@number, hillside)
  if @guesses.get(Int(hillside)) is some(guess) { Round.replay(farm, guess) } else { Round(farm) }
}

// The points that a hillside adds to the walk are always those that its replay shows.
pub proof fn replay_agrees_with_the_walk(walk: Walk, hillside: Hillside) {
  spec shown = walk.round_on(hillside)
  claim if shown.phase is :revealed(guess) {
    walk.scores().get(Int(hillside)) == score.judge(shown.farm, guess, walk.clues_on(hillside))
  } else {
    walk.scores().get(Int(hillside)) is none
  }
}

// Whatever clues a hillside shows before its answer, and no others, are charged for with that
// answer. The working's switch makes no difference.
pub proof fn clues_on_show_are_paid_for(
  walk: Walk,
  hillside: Hillside,
  shows_working: Bool,
  guess: Guess,
) {
  require walk.ahead() == hillside

  spec answered = Walk { ..walk, guesses: walk.guesses + [guess] }
  claim answered.scores()[Int(hillside)].clues == walk.clues_shown(hillside, shows_working)
}

// A reload brings back the same farms and the same answers.
pub proof fn saved_walk_reads_back(walk: Walk) {
  claim json.try_decode<Walk>(json.encode(walk)) == walk
}
