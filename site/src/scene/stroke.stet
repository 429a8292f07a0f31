// What a press of the pointer on the hillside means: a drag draws or slides the arrow, and a tap
// picks.
import ../rules/compass { Bearing }
import ../rules/score { Pick }
import ../rules/turbine { Turbine }
import ./frame { Point }

// A finger wobbles, so a stroke that stays this near its start is a tap.
const shortest_arrow = 36.0

// A tap that's on no turbine still finds one this far from the middle of its tower.
const reach = 90.0
const half_tower = 30.0

// `touched` is the hidden turbine that the stroke began on.
pub data Stroke { pointer: Int, from: Point, to: Point, touched: Pick?, is_drag: Bool = false }

pub fn Stroke.length(self) -> F64 { (@to.x - @from.x).hypot(@to.y - @from.y) }

// Returns the bearing of the wind that's been drawn, unless the stroke is too short to have one.
pub fn Stroke.extend(edit self, to: Point) -> Bearing? {
  @to = to
  if @length() < shortest_arrow { return none }
  @is_drag = true
  compass.source_of(@to.x - @from.x, @to.y - @from.y)
}

pub fn Stroke.tapped(self, hidden: [Turbine]) -> Pick? {
  if @is_drag { return none }
  if @touched is not none { return @touched }
  distances = hidden.map(
    turbine => (F64(turbine.spot.x) - @to.x).hypot(F64(turbine.spot.y) - half_tower - @to.y)
  )
  nearest = try distances.min()
  if nearest > reach { return none }
  Pick.of(try distances.find(nearest))
}
