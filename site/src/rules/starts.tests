import ./samples { sample_farm }

test "starts are in order of time, and counted from the first" {
  starts = seen_in_order(sample_farm())
  expect starts.map(start => start.turbine.spot.x) == [100, 300, 200, 500]
  expect starts.map(start => start.time) == [0, 2_000_000, 2_200_000, 4_500_000]
}
