// How a farm misleads the eye.
//
// The eye draws an arrow from the turbines that started early to those that started late. On a
// round farm of equal machines, that's the wind. On a long farm it swings toward the farm's length,
// since that's where the early and the late ones are furthest apart.
import ./compass { Bearing, Turn }
import ./farm { Farm }
import ./score
import ./turbine { Turbine }

// `shape` turns the true wind to where the layout alone makes it seem, and `delays` is the further
// turn that slow starters add.
pub data Pull { shape: Turn, delays: Turn }

pub fn pull_of(farm: Farm) -> Pull {
  by_shape = early_to_late(farm.seen, turbine => farm.front.reaches(turbine.spot))
  by_starts = early_to_late(farm.seen, turbine => turbine.start(farm.front))
  Pull {
    shape: compass.turn_between(farm.front.bearing(), by_shape),
    delays: compass.turn_between(by_shape, by_starts),
  }
}

// Each turbine draws the arrow toward itself by how much later than average it is.
fn early_to_late(turbines: [Turbine], time_of: fn(Turbine) -> Int) -> Bearing {
  total = turbines.sum(turbine => time_of(turbine))
  var east = 0, south = 0
  for turbine in turbines {
    lateness = time_of(turbine) * turbines.size - total
    east += lateness * turbine.spot.x
    south += lateness * turbine.spot.y
  }

  compass.source_of(F64(east), F64(south))
}

// How a player's miss compares with the shape's pull.
pub type Sway = unmoved | not_to_blame | against | part_way(percent: Int) | all_the_way

pub fn sway(shape: Turn, miss: Turn) -> Sway {
  if miss.abs() <= score.free_degrees { return :unmoved }
  if miss.abs() > 2 * shape.abs() { return :not_to_blame }
  if (miss > 0) != (shape > 0) { return :against }
  if miss.abs() >= shape.abs() { return :all_the_way }
  :part_way((200 * miss.abs() + shape.abs()) / (2 * shape.abs()))
}
