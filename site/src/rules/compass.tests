test "a wind is named for where it comes from" {
  expect source_of(0.0, 1.0) == 0
  expect source_of(-1.0, 0.0) == 90
  expect source_of(0.0, -1.0) == 180
  expect source_of(1.0, 0.0) == 270
  expect source_of(3.0, -3.0) == 225
}

test "every bearing is read back from its direction of travel" {
  for bearing in 0..360 {
    (east, south) = travel_from(bearing)
    expect source_of(east, south) == bearing
  }
}

test "a turn goes the short way, even across north" {
  expect turn_between(350, 10) == 20
  expect turn_between(10, 350) == -20
  expect turn_between(270, 90) == 180
}

test "a bearing takes the name of the nearest of eight points" {
  expect name(22) == "north" and name(23) == "north-east"
  expect name(225) == "south-west"
  expect name(337) == "north-west" and name(338) == "north"
}
