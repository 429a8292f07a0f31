// Every walk that a tab has played, so that following a link to one costs nothing of another.
import json { Json }
import ./hillsides { Hillside }
import ./planting { WalkNumber }
import ./round { Draft, Round }
import ./score { Guess }
import ./walk { Walk }

pub type Logbook {
  walks: Map<WalkNumber, Walk>,
  // What has been drawn and picked so far, on the hillside that a walk has got to.
  drafts: Map<WalkNumber, Draft> = Map(),
  // The walk to go on with, if the address names none.
  pub readonly latest: WalkNumber?,
}
  claim every number, walk in @walks { walk.number == number }
  // No method changes or drops an answer that has been given, on any walk.
  claim every method {
    every number: WalkNumber {
      every i, guess in (old self).walk(number).guesses { @walk(number).guesses.get(i) == guess }
    }
  }
  claim every method except [keep_draft, record] { @drafts == old @drafts }

pub Logbook is Json

pub fn Logbook.new(first: Walk?) -> Logbook {
  claim if first is some(walk) { result.walk(walk.number) == walk }

  var walks = Map<WalkNumber, Walk>()
  if first is some(walk) { walks[walk.number] = walk }
  Logbook { walks, latest: first?.number }
}

pub fn Logbook.walk(self, number: WalkNumber) -> Walk {
  claim result.number == number

  @walks.get(number) else Walk(number)
}

pub fn Logbook.unplayed(self) -> List<WalkNumber> {
  claim every number in result { @walk(number).guesses.is_empty() }

  List
    .filled_by(planting.walk_count, i => WalkNumber(i + 1))
    .filter(number => not @walks.has(number) and not @drafts.has(number))
}

pub fn Logbook.open(edit self, number: WalkNumber) {
  claim identical(self, Logbook { ..old self, latest: number })

  @latest = number
}

// An answer goes to its own walk alone, and only if that hillside is still waiting for one.
pub fn Logbook.record(edit self, number: WalkNumber, hillside: Hillside, guess: Guess) {
  spec before = (old self).walk(number).guesses
  claim @walk(number).guesses
    == if Int(hillside) == before.size { before + [guess] } else { before }
  claim every other: WalkNumber { other == number or @walk(other) == (old self).walk(other) }

  // A draft goes when its hillside is answered, and so never turns up on the next.
  claim every other: WalkNumber {
    is_answered = other == number and Int(hillside) == before.size
    if is_answered {
      not @drafts.has(other)
    } else {
      @drafts.get(other) == (old @drafts).get(other)
    }
  }

  if @walk(number).ahead() == hillside { _ = @drafts.swap_remove(number) }
  @walks.get_or_insert(number, Walk(number)).record(hillside, guess)
}

pub fn Logbook.keep_draft(edit self, number: WalkNumber, hillside: Hillside, draft: Draft) {
  claim if (old self).walk(number).ahead() == hillside {
    @drafts.get(number) == draft
  } else {
    identical(self, old self)
  }

  claim every other: WalkNumber {
    other == number or @drafts.get(other) == (old @drafts).get(other)
  }

  claim @walks == old @walks

  if @walk(number).ahead() == hillside { @drafts[number] = draft }
}

pub fn Logbook.round_on(self, number: WalkNumber, hillside: Hillside) -> Round {
  claim result.farm == planting.plant(number, hillside)
  claim if @walk(number).guesses.get(Int(hillside)) is some(guess) {
    result.phase == :revealed(guess)
  } else {
    not result.is_revealed()
  }

  walk = @walk(number)
  if walk.ahead() == hillside and @drafts.get(number) is some(draft) {
    return Round.resume(planting.plant(number, hillside), draft)
  }

  walk.round_on(hillside)
}

// A reload brings back every answer on every walk.
pub proof fn saved_logbook_reads_back(logbook: Logbook) {
  claim json.try_decode<Logbook>(json.encode(logbook)) == logbook
}
