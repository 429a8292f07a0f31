import ./front { Front }
import ./samples { sample_farm, turbine_at, west_wind }

fn pull_on(take seen: List<Turbine>, front: Front = west_wind) -> Pull {
  pull_of(Farm.of(front, seen, [turbine_at(1000, 700), turbine_at(1100, 760)]))
}

test "a square of equal machines pulls nothing, whatever the wind" {
  square = [turbine_at(0, 0), turbine_at(300, 0), turbine_at(0, 300), turbine_at(300, 300)]
  front = Front.blowing(each(270, 290, 315, 341), 9000)
  expect pull_on(square, front: front) == Pull { shape: 0, delays: 0 }
}

// The early pair's middle is at (0, 200) and the late pair's at (300, 500), which is 45° clockwise.
test "a slanted farm pulls the wind along its slant" {
  downhill = [turbine_at(0, 0), turbine_at(0, 400), turbine_at(300, 300), turbine_at(300, 700)]
  expect pull_on(downhill) == Pull { shape: 45, delays: 0 }
  uphill = [turbine_at(0, 300), turbine_at(0, 700), turbine_at(300, 0), turbine_at(300, 400)]
  expect pull_on(uphill) == Pull { shape: -45, delays: 0 }
}

// The east side is 3 s later and the south side 1.2 s later, and atan(1.2 / 3) is 22°.
test "heavy machines along one side pull the wind toward that side" {
  square = [
    turbine_at(0, 0), turbine_at(300, 0),
    turbine_at(0, 300, weight: :heavy), turbine_at(300, 300, weight: :heavy),
  ]
  expect pull_on(square) == Pull { shape: 0, delays: 22 }
}

// By arrivals the arrow is (875, 925), at 47°. By starts it's (897.5, 1152.5), at 52°.
test "the delays' pull is counted from where the shape's ends" {
  expect pull_of(sample_farm()) == Pull { shape: 47, delays: 5 }
}

test "a miss is put down to the shape only if it's the same way, and not far larger" {
  expect sway(30, -3) == :unmoved and sway(0, 0) == :unmoved
  expect sway(30, 20) == :part_way(67) and sway(-40, -10) == :part_way(25)
  expect sway(30, 30) == :all_the_way and sway(-30, -60) == :all_the_way
  expect sway(30, -10) == :against and sway(-30, 10) == :against
  expect sway(30, 61) == :not_to_blame and sway(0, 4) == :not_to_blame
}
