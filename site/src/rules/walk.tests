test "a hillside counts once, and only in its turn" {
  var walk = Walk(7)
  walk.record(:iron, Guess { bearing: 14, pick: 2 })
  walk.record(:meadow, Guess { bearing: 240, pick: 0 })
  walk.record(:meadow, Guess { bearing: 252, pick: 1 })
  expect walk.ahead() == :iron
  expect walk.scores() == [Score { miss: -12, is_pick_right: false }]
  for hillside in Hillside.all { walk.record(hillside, Guess { bearing: 0, pick: 0 }) }
  expect walk.ahead() is none and walk.guesses.size == 5
}
