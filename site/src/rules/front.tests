test "a west wind reaches a whole north-south line at once, and the east later" {
  front = Front.blowing(270, 8000)
  expect front.reaches(Spot { x: 100, y: 0 }) == 800_000
  expect front.reaches(Spot { x: 100, y: 700 }) == 800_000
  expect front.reaches(Spot { x: 350, y: 20 }) == 2_800_000
}

test "a front reports the bearing that it was made from" {
  pace = each(5000, 7321, 10_000)
  for bearing in 0..360 { expect Front.blowing(bearing, pace).bearing() == bearing }
}
