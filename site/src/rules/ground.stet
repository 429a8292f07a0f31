// The hillside is a flat map, with north at the top. One unit of it is one unit of the picture,
// so an angle on the screen is the same angle on the ground.

pub const width = 1100
pub const depth = 760

type Eastward = Int where 0 <= it <= width
type Southward = Int where 0 <= it <= depth

pub data Spot { x: Eastward, y: Southward }

pub fn squared_distance(a: Spot, b: Spot) -> Int {
  (a.x - b.x) * (a.x - b.x) + (a.y - b.y) * (a.y - b.y)
}
