import ./samples { sample_farm, sample_hidden, turbine_at, west_wind }

test "starts are in order of time, and counted from the first" {
  starts = seen_in_order(sample_farm())
  expect starts.map(start => start.turbine.spot.x) == [100, 300, 200, 500]
  expect starts.map(start => start.time) == [0, 2_000_000, 2_200_000, 4_500_000]
}

test "the fog's starts keep the order of their letters, and count from the same moment" {
  starts = hidden_starts(sample_farm())
  expect starts.map(start => start.turbine.spot.x) == [700, 750, 900]
  expect starts.map(start => start.time) == [7_200_000, 6_500_000, 8_000_000]
}

// The front reaches the heavy turbine at 1.0 seconds, but the light one starts before it, at 1.5.
test "times count from the first start, and not from the first turbine that the front reaches" {
  seen = [turbine_at(100, 100, weight: :heavy), turbine_at(400, 300), turbine_at(150, 600)]
  starts = seen_in_order(Farm.of(west_wind, seen, sample_hidden()))
  expect starts.map(start => start.turbine.spot.x) == [150, 100, 400]
  expect starts.map(start => start.time) == [0, 700_000, 2_500_000]
}
