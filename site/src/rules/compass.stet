// Directions, in whole degrees. As in a forecast, a wind is named for where it comes from.

// North is 0, and east is 90.
pub type Bearing = Int where 0 <= it < 360

// A change of direction, which is positive if it's clockwise.
pub type Turn = Int where -180 < it <= 180

pub fn turned(bearing: Bearing, degrees: Turn) -> Bearing { (bearing + degrees).floor_mod(360) }

// The short way round from one bearing to another.
pub fn turn_between(from: Bearing, to: Bearing) -> Turn {
  claim turned(from, result) == to
  claim result.abs() == min((to - from).abs(), 360 - (to - from).abs())

  clockwise = (to - from).floor_mod(360)
  if clockwise > 180 { clockwise - 360 } else { clockwise }
}

// The bearing that a wind has come from, if it's moving this far east and south.
pub fn source_of(east: F64, south: F64) -> Bearing {
  (-east).atan2(south).to_degrees().round().to_int_clamped(-180, 180).floor_mod(360)
}

// How far east and south a wind from this bearing moves in one unit of its travel.
pub fn travel_from(bearing: Bearing) -> (F64, F64) {
  angle = F64(bearing).to_radians()
  (-angle.sin(), angle.cos())
}

const points: List<Text> = [
  "north", "north-east", "east", "south-east", "south", "south-west", "west", "north-west",
]

pub fn name(bearing: Bearing) -> Str { points[(bearing + 22) / 45 % 8] }
