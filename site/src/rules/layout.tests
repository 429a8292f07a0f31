fn at(places: [(Int, Int)]) -> List<Spot> { places.map(((x, y)) => Spot { x, y }) }

test "too few spots, or spots in a row, aren't broad" {
  expect not is_broad([])
  expect not is_broad(at([(0, 0), (900, 700)]))
  expect not is_broad(at([(500, 300), (500, 300), (500, 300)]))
  expect not is_broad(at([(0, 0), (300, 200), (600, 400), (900, 600)]))
}

test "one spot far enough off the line makes a layout broad" {
  expect not is_broad(at([(0, 300), (1000, 300), (400, 429), (700, 300)]))
  expect is_broad(at([(0, 300), (1000, 300), (400, 430), (700, 300)]))
}

test "a long diagonal sliver isn't broad, though it's wide, deep and large in area" {
  expect not is_broad(at([(0, 0), (1100, 760), (500, 470), (200, 150)]))
}

test "a huddle isn't broad, however round it is" {
  expect not is_broad(at([(500, 300), (620, 300), (500, 420), (620, 420)]))
}

test "the rim goes round the outer spots, and leaves out an inner one" {
  spots = at([(0, 0), (100, 100), (400, 0), (0, 400)])
  expect rim(spots) == [(spots[0], spots[2]), (spots[2], spots[3]), (spots[3], spots[0])]
}
