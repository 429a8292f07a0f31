const guess = Guess { bearing: 252, pick: 1 }

test "each walk has its own answers, and a new walk is one that has none" {
  var logbook = Logbook(none)
  logbook.record(7, :meadow, guess)
  logbook.record(9999, :meadow, guess)
  logbook.record(7, :iron, guess)
  expect [7, 8, 9999].map(number => logbook.walk(number).guesses.size) == [2, 0, 1]
  expect logbook.unplayed().size == 9997
  expect logbook.unplayed()[..8] == [1, 2, 3, 4, 5, 6, 8, 9] and logbook.unplayed().last() == 9998
}

test "a draft is kept only for the hillside that's being asked about, and until it's answered" {
  var logbook = Logbook(none)
  logbook.keep_draft(7, :iron, Draft { arrow: 10, pick: 0 })
  expect logbook.round_on(7, :meadow).phase == :still
  logbook.keep_draft(7, :meadow, Draft { arrow: 200, pick: 3 })
  resumed = logbook.round_on(7, :meadow)
  expect resumed.phase == :aiming and resumed.arrow == 200 and resumed.pick is none
  expect resumed.farm.seen.all(turbine => resumed.is_turning(turbine))
  expect logbook.round_on(8, :meadow).phase == :still and not logbook.unplayed().has(7)
  logbook.record(7, :meadow, guess)
  expect logbook.round_on(7, :iron).phase == :still
}

test "once an arrow is locked, only its pick can change" {
  var logbook = Logbook(none)
  logbook.keep_draft(7, :meadow, Draft { arrow: 252, pick: none, is_locked: true })
  logbook.keep_draft(7, :meadow, Draft { arrow: 252, pick: 2, is_locked: true })
  stale = Draft {
    arrow: each(none, some(200), some(252)),
    pick: none,
    is_locked: each(true, false),
  }

  logbook.keep_draft(7, :meadow, stale)
  logbook.keep_draft(7, :meadow, Draft { arrow: 200, pick: 0, is_locked: true })
  logbook.record(7, :meadow, Guess { bearing: 200, pick: 1 })
  expect logbook.round_on(7, :meadow).draft() == Draft { arrow: 252, pick: 2, is_locked: true }
  logbook.record(7, :meadow, guess)
  expect logbook.walk(7).guesses == [guess] and logbook.locked_arrow(7, :iron) is none
}

test "a pick is dropped only on the hillside that's being asked about, and its lock stays" {
  var logbook = Logbook(none)
  picked = Draft { arrow: 14, pick: 2, is_locked: true }
  logbook.record(7, :meadow, guess)
  logbook.keep_draft(7, :iron, picked)
  logbook.drop_pick(7, :meadow)
  logbook.drop_pick(8, :meadow)
  expect logbook.round_on(7, :iron).draft() == picked and logbook.unplayed().has(8)
  logbook.drop_pick(7, :iron)
  expect logbook.round_on(7, :iron).draft() == Draft { ..picked, pick: none }
}

test "a clue brings its walk back to the question, and outlasts any draft" {
  var logbook = Logbook(none)
  logbook.take_clue(7, :meadow, :string)
  expect logbook.round_on(7, :meadow).draft() == Draft { arrow: none, pick: none }
  expect not logbook.unplayed().has(7) and logbook.walk(8).clues_on(:meadow) == []
  logbook.keep_draft(7, :meadow, Draft { arrow: 252, pick: none, is_locked: true })
  logbook.take_clue(7, :meadow, :knot)
  logbook.record(7, :meadow, guess)
  expect logbook.walk(7).scores()[0].clues == [:string]
  expect logbook.round_on(7, :iron).phase == :still
}
