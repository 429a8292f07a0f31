import ./samples { sample_seen, turbine_at }

test "clues come in order, until there are none left" {
  expect next_clue(sample_seen(), []) == :arrivals
  expect next_clue(sample_seen(), [:arrivals]) == :string
  expect next_clue(sample_seen(), [:arrivals, :string]) == :knot
  expect next_clue(sample_seen(), Clue.all) is none
}

test "the arrivals are skipped where no turbine in view has a delay" {
  seen = [turbine_at(100, 100), turbine_at(200, 400), turbine_at(500, 200)]
  expect next_clue(seen, []) == :string and next_clue(seen, [:string, :knot]) is none
  expect next_clue(seen + [turbine_at(300, 600, weight: :medium)], []) == :arrivals
}

expect price_of([]) == 0 and price_of([:string, :knot]) == 25 and price_of(Clue.all) == 30
