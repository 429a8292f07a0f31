// The front is a straight edge of wind that crosses the hillside at a steady speed.
import ./compass { Bearing }
import ./ground { Spot }

// Times are whole microseconds, so that the rules are exact and a tie is really a tie.
pub const second = 1_000_000

const slowest_pace = 20_000

// The microseconds that a front takes to cross one unit of ground.
pub type Pace = Int where -slowest_pace <= it <= slowest_pace

// A front is known by how much later it reaches a spot one unit to the east, and one to the south.
pub data Front { east: Pace, south: Pace }

pub fn Front.blowing(from: Bearing, pace: Pace) -> Front {
  (east, south) = compass.travel_from(from)
  Front { east: part_of(pace, east), south: part_of(pace, south) }
}

fn part_of(pace: Pace, share: F64) -> Pace {
  (F64(pace) * share).round().to_int_clamped(-slowest_pace, slowest_pace)
}

pub fn Front.bearing(self) -> Bearing { compass.source_of(F64(@east), F64(@south)) }

// When the front gets to a spot, counted from when it crosses the north-west corner.
pub fn Front.reaches(self, spot: Spot) -> Int { @east * spot.x + @south * spot.y }
