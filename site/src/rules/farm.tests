import ./samples { sample_farm, sample_hidden, sample_seen, turbine_at, west_wind }

test "the first to wake isn't always the first that the front reaches" {
  farm = sample_farm()
  expect farm.first == 1
  expect farm.pause == 5_800_000
}

test "turbines in view that nearly make a line are rejected, whatever stands in the fog" {
  row = [turbine_at(100, 100), turbine_at(300, 330), turbine_at(500, 500)]
  expect Farm.of(west_wind, row, sample_hidden()) fails Flaw.too_straight
  expect Farm.of(west_wind, [], sample_hidden()) fails Flaw.too_straight
}

test "there must be a choice in the fog" {
  expect Farm.of(west_wind, sample_seen(), []) fails Flaw.nothing_to_choose
  expect Farm.of(west_wind, sample_seen(), [turbine_at(900, 0)]) fails Flaw.nothing_to_choose
}

test "a hidden turbine may not start before the clock stops" {
  hidden = [turbine_at(900, 0), turbine_at(580, 100)]
  expect Farm.of(west_wind, sample_seen(), hidden) fails Flaw.fog_wakes_early
}

test "a tie is rejected, even one that's only made by a delay" {
  hidden = [turbine_at(700, 600, weight: :heavy), turbine_at(820, 100)]
  expect Farm.of(west_wind, sample_seen(), hidden) fails Flaw.no_clear_first
}

test "the lead has to be three tenths of a second, but there may be a tie for second place" {
  close = [turbine_at(700, 0), turbine_at(729, 300)]
  expect Farm.of(west_wind, sample_seen(), close) fails Flaw.no_clear_first
  clear = [turbine_at(730, 300), turbine_at(730, 600), turbine_at(700, 0)]
  expect Farm.of(west_wind, sample_seen(), clear).first == 2
}
