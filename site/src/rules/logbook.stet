// Every walk that a tab has played, so that following a link to one costs nothing of another.
import json { Json }
import ./clues { Clue, next_clue }
import ./compass { Bearing }
import ./hillsides { Hillside }
import ./planting { WalkNumber }
import ./round { Draft, Round }
import ./score { Guess }
import ./walk { Walk }

pub type Logbook {
  walks: Map<WalkNumber, Walk>,
  // What has been drawn and picked so far, on the hillside that a walk has got to.
  drafts: Map<WalkNumber, Draft> = Map(),
  // The walk to go on with, if the address names none.
  pub readonly latest: WalkNumber?,
}
  claim every number, walk in @walks { walk.number == number }
  // No method changes or drops an answer that has been given, on any walk.
  claim every method {
    every number: WalkNumber {
      every i, guess in (old self).walk(number).guesses { @walk(number).guesses.get(i) == guess }
    }
  }
  // Nor does any turn or unlock an arrow that has been locked, even as its answer is recorded.
  claim every method {
    every number: WalkNumber {
      every hillside: Hillside {
        if (old self).locked_arrow(number, hillside) is some(bearing) {
          @locked_arrow(number, hillside) == bearing
        }
      }
    }
  }
  // No method drops a clue, or adds one once the arrow is locked.
  claim every method {
    every number: WalkNumber {
      every hillside: Hillside {
        before = (old self).walk(number).clues_on(hillside)
        after = @walk(number).clues_on(hillside)
        (every clue in before { after.has(clue) })
          and ((old self).locked_arrow(number, hillside) is none or after == before)
      }
    }
  }
  claim every method except [take_clue] {
    every number: WalkNumber {
      every hillside: Hillside {
        @walk(number).clues_on(hillside) == (old self).walk(number).clues_on(hillside)
      }
    }
  }
  claim every method except [keep_draft, drop_pick, record] { @drafts == old @drafts }

pub Logbook is Json

pub fn Logbook.new(first: Walk?) -> Logbook {
  claim if first is some(walk) { result.walk(walk.number) == walk }

  var walks = Map<WalkNumber, Walk>()
  if first is some(walk) { walks[walk.number] = walk }
  Logbook { walks, latest: first?.number }
}

pub fn Logbook.walk(self, number: WalkNumber) -> Walk {
  claim result.number == number

  @walks.get(number) else Walk(number)
}

// The arrow that has been locked on a hillside, whether or not its answer is in.
pub fn Logbook.locked_arrow(self, number: WalkNumber, hillside: Hillside) -> Bearing? {
  walk = @walk(number)
  if walk.guesses.get(Int(hillside)) is some(guess) { return guess.bearing }
  draft = try @drafts.get(number)
  if walk.ahead() == hillside and draft.is_locked { draft.arrow } else { none }
}

pub fn Logbook.unplayed(self) -> List<WalkNumber> {
  claim every number in result { @walk(number).guesses.is_empty() }

  List
    .filled_by(planting.walk_count, i => WalkNumber(i + 1))
    .filter(number => not @walks.has(number) and not @drafts.has(number))
}

pub fn Logbook.open(edit self, number: WalkNumber) {
  claim identical(self, Logbook { ..old self, latest: number })

  @latest = number
}

// An answer goes to its own walk alone, and only if that hillside is still waiting for one and has
// no other arrow locked.
pub fn Logbook.record(edit self, number: WalkNumber, hillside: Hillside, guess: Guess) {
  spec before = (old self).walk(number).guesses
  spec locked = (old self).locked_arrow(number, hillside)
  spec is_taken = Int(hillside) == before.size and (locked is none or locked == guess.bearing)
  claim @walk(number).guesses == if is_taken { before + [guess] } else { before }
  claim every other: WalkNumber { other == number or @walk(other) == (old self).walk(other) }

  // A draft goes when its hillside is answered, and so never turns up on the next.
  claim every other: WalkNumber {
    if other == number and is_taken {
      not @drafts.has(other)
    } else {
      @drafts.get(other) == (old @drafts).get(other)
    }
  }

  if @locked_arrow(number, hillside) is some(bearing) and bearing != guess.bearing { return }
  if @walk(number).ahead() == hillside { _ = @drafts.swap_remove(number) }
  @walks.get_or_insert(number, Walk(number)).record(hillside, guess)
}

// Back can wake a page that was left before the lock. So once there is one, all that's taken is a
// pick for the same arrow.
pub fn Logbook.keep_draft(edit self, number: WalkNumber, hillside: Hillside, draft: Draft) {
  spec locked = (old self).locked_arrow(number, hillside)
  spec is_new_pick = draft.is_locked and draft.arrow == locked and draft.pick is not none
  claim if (old self).walk(number).ahead() == hillside and (locked is none or is_new_pick) {
    @drafts.get(number) == draft
  } else {
    identical(self, old self)
  }

  claim every other: WalkNumber {
    other == number or @drafts.get(other) == (old @drafts).get(other)
  }

  claim @walks == old @walks

  if @locked_arrow(number, hillside) is some(bearing) {
    if not draft.is_locked or draft.arrow != bearing or draft.pick is none { return }
  }

  if @walk(number).ahead() == hillside { @drafts[number] = draft }
}

// keep_draft can't tell a pick that's taken back from a lock on a page that hasn't heard of the
// pick.
pub fn Logbook.drop_pick(edit self, number: WalkNumber, hillside: Hillside) {
  claim if (old self).walk(number).ahead() == hillside
      and (old @drafts).get(number) is some(draft) {
    @drafts.get(number) == Draft { ..draft, pick: none }
  } else {
    identical(self, old self)
  }

  claim every other: WalkNumber {
    other == number or @drafts.get(other) == (old @drafts).get(other)
  }

  claim @walks == old @walks

  if @walk(number).ahead() != hillside { return }
  if edit @drafts.get(number) is some(draft) { draft.pick = none }
}

// A clue can't be had once the arrow is locked, even by a page that was left before the lock.
pub fn Logbook.take_clue(edit self, number: WalkNumber, hillside: Hillside, clue: Clue) {
  spec before = (old self).walk(number).clues_on(hillside)
  spec is_open = old (@walk(number).ahead() == hillside and @locked_arrow(number, hillside) is none)
  spec is_next = next_clue(planting.plant(number, hillside).seen, before) == clue
  claim @walk(number).clues_on(hillside)
    == if is_open and is_next { before + [clue] } else { before }
  claim @walk(number).guesses == (old self).walk(number).guesses
  claim every other: WalkNumber { other == number or @walk(other) == (old self).walk(other) }

  if @locked_arrow(number, hillside) is not none { return }
  @walks.get_or_insert(number, Walk(number)).take_clue(hillside, clue)
}

pub fn Logbook.round_on(self, number: WalkNumber, hillside: Hillside) -> Round {
  claim result.farm == planting.plant(number, hillside)
  claim if @walk(number).guesses.get(Int(hillside)) is some(guess) {
    result.phase == :revealed(guess)
  } else {
    not result.is_revealed()
  }

  claim result.shows_hidden() == (@locked_arrow(number, hillside) is not none)
  claim if result.shows_hidden() { result.arrow == @locked_arrow(number, hillside) }

  walk = @walk(number)
  is_begun = @drafts.has(number) or not walk.clues_on(hillside).is_empty()
  if walk.ahead() == hillside and is_begun {
    draft = @drafts.get(number) else Draft { arrow: none, pick: none }
    return Round.resume(planting.plant(number, hillside), draft)
  }

  walk.round_on(hillside)
}

// A reload brings back every answer on every walk.
pub proof fn saved_logbook_reads_back(logbook: Logbook) {
  claim json.try_decode<Logbook>(json.encode(logbook)) == logbook
}
