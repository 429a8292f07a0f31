import ./samples { sample_farm }

test "an arrow loses two points for each degree past the third, on either side" {
  points =
    [0, 3, -3, 4, -10, 37, 38, 180].map(miss => Score { miss, is_pick_right: false }.points())
  expect points == [70, 70, 70, 68, 56, 2, 0, 0]
}

test "a guess is judged against the farm's own wind and first turbine" {
  expect judge(sample_farm(), Guess { bearing: 260, pick: 1 }, [])
    == Score { miss: -10, is_pick_right: true }
  expect judge(sample_farm(), Guess { bearing: 260, pick: 1 }, []).points() == 86
  expect judge(sample_farm(), Guess { bearing: 90, pick: 0 }, []).points() == 0
}

test "clues come off the arrow's points, which stop at 0, and leave the pick's alone" {
  dead_on = Score { miss: 0, is_pick_right: true, clues: Clue.all }
  expect dead_on.taken_off() == 30 and dead_on.points() == 70
  wide = Score { miss: -30, is_pick_right: true, clues: [:string, :knot] }
  expect wide.for_arrow() == 16 and wide.taken_off() == 16 and wide.points() == 30
  expect Score { ..wide, is_pick_right: false }.points() == 0
}
