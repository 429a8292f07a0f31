test "a hillside counts once, and only in its turn" {
  var walk = Walk(7)
  walk.record(:iron, Guess { bearing: 14, pick: 2 })
  walk.record(:meadow, Guess { bearing: 240, pick: 0 })
  walk.record(:meadow, Guess { bearing: 252, pick: 1 })
  expect walk.ahead() == :iron
  expect walk.scores() == [Score { miss: -12, is_pick_right: false }]
  for hillside in Hillside.all { walk.record(hillside, Guess { bearing: 0, pick: 0 }) }
  expect walk.ahead() is none and walk.guesses.size == 5
}

test "a clue is taken once, in its turn, and only on the hillside that's being asked about" {
  var walk = Walk(7)
  for clue in [Clue.arrivals, :knot, :string, :string] { walk.take_clue(:meadow, clue) }
  walk.take_clue(:iron, :arrivals)
  walk.record(:meadow, Guess { bearing: 252, pick: 1 })
  walk.take_clue(:meadow, :knot)
  expect walk.clues_on(:meadow) == [:string] and walk.clues_on(:iron) == []
  walk.record(:iron, Guess { bearing: 14, pick: 2 })
  expect walk.scores().map(result => result.points()) == [90, 100]
}
