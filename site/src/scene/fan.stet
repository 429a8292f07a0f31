// The replay's three arrows, from the middle of the farm: the wind, what the farm's shape made of
// it, and what the player drew.
import ../rules/compass { Bearing, Turn }
import ../rules/farm as farms { Farm }
import ../rules/ground { Spot }
import ../rules/layout
import ../rules/pull
import ./arrows { Arrow }

// The lengths differ, so that all three heads show when the arrows agree.
const wind_length = 330.0
const shape_length = 260.0
const yours_length = 190.0

pub view Fan(farm: Farm, drawn: Bearing) {
  spots = farms.spots_of(farm.seen)
  wind = farm.front.bearing()
  shape = pull.pull_of(farm).shape
  (x, y) = (spots.sum(spot => spot.x) / spots.size, spots.sum(spot => spot.y) / spots.size)

  <g class="fan">
    <path class="rim" d={rim_path(spots)}/>
    <g class="pivot" transform="translate({x} {y})">
      <path class="wedge" transform="rotate({wind})" d={wedge(shape, shape_length - 30.0)}/>
      <Arrow class="wind" length={wind_length} transform="rotate({wind})"/>
      <Arrow class="shape" length={shape_length} transform="rotate({compass.turned(wind, shape)})"/>
      <Arrow class="yours" length={yours_length} transform="rotate({drawn})"/>
      <circle r="7" fill="white"/>
    </g>
  </g>
}

fn rim_path(spots: [Spot]) -> Text {
  layout.rim(spots).map(((a, b)) => "M{a.x} {a.y} L{b.x} {b.y}").join(" ")
}

// A slice of a circle, from due south round by `turn`.
pub fn wedge(turn: Turn, radius: F64) -> Text {
  (east, south) = compass.travel_from(compass.turned(0, turn))
  sweep = if turn > 0 { 1 } else { 0 }
  "M0 0 V{radius} A{radius} {radius} 0 0 {sweep} {(east * radius).round()} {(south * radius).round()} Z"
}

expect wedge(30, 100.0) == "M0 0 V100 A100 100 0 0 1 -50 87 Z"
expect wedge(-30, 100.0) == "M0 0 V100 A100 100 0 0 0 50 87 Z"
