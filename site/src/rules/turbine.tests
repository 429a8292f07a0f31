test "a heavy turbine starts after a light one that the front reaches later" {
  west_wind = Front { east: 10_000, south: 0 }
  heavy = Turbine { spot: Spot { x: 100, y: 50 }, weight: :heavy }
  medium = Turbine { spot: Spot { x: 150, y: 300 }, weight: :medium }
  light = Turbine { spot: Spot { x: 190, y: 600 }, weight: :light }
  expect heavy.start(west_wind) == 2_200_000
  expect medium.start(west_wind) == 2_000_000
  expect light.start(west_wind) == 1_900_000
}
