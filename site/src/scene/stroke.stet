// The line from where a pointer came down on the hill to where it is now.
import ../rules/compass { Bearing }
import ../rules/score { Pick }
import ../rules/turbine { Turbine }
import ./frame { Point }

// A finger wobbles, so a stroke that stays this near its start is a tap.
const shortest_arrow = 36.0

// A tap that's on no turbine still finds one this far from the middle of its tower.
const reach = 90.0
const half_tower = 30.0

pub data Stroke { from: Point, to: Point }

pub fn Stroke.length(self) -> F64 { (@to.x - @from.x).hypot(@to.y - @from.y) }

// Returns the bearing of the wind that's been drawn, unless the stroke is too short to have one.
pub fn Stroke.bearing(self) -> Bearing? {
  if @length() < shortest_arrow { return none }
  compass.source_of(@to.x - @from.x, @to.y - @from.y)
}

pub fn Stroke.nearest(self, hidden: [Turbine]) -> Pick? {
  distances = hidden.map(
    turbine => (F64(turbine.spot.x) - @to.x).hypot(F64(turbine.spot.y) - half_tower - @to.y)
  )
  nearest = try distances.min()
  if nearest > reach { return none }
  Pick.of(try distances.find(nearest))
}
