const guess = Guess { bearing: 252, pick: 1 }

test "each walk has its own answers, and a new walk is one that has none" {
  var logbook = Logbook(none)
  logbook.record(7, :meadow, guess)
  logbook.record(9999, :meadow, guess)
  logbook.record(7, :iron, guess)
  expect [7, 8, 9999].map(number => logbook.walk(number).guesses.size) == [2, 0, 1]
  expect logbook.unplayed().size == 9997
  expect logbook.unplayed()[..8] == [1, 2, 3, 4, 5, 6, 8, 9] and logbook.unplayed().last() == 9998
}
