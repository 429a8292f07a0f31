// Where the map lies on the hill that's drawn.
//
// A farm is planted upwind of the map's middle, so the map itself would give the wind away. The
// scenery stays still, and the map slides over it until the turbines on show are in the middle.
import ./ground { Spot }
import ./round { Round }
import ./turbine { Turbine }

// How far the map has slid.
pub data Pan { east: Int, south: Int }

// Where a spot of the map is drawn on the hill.
pub fn Pan.place(self, spot: Spot) -> (Int, Int) { (spot.x + @east, spot.y + @south) }

// A phone's labels need a little more than the margin that planting leaves. A start hangs 2 units
// further down, and the replay's "1st" goes 68 to each side.
const lift = 2
const room_for_first = 68

pub fn pan_of(round: Round) -> Pan {
  farm = round.farm
  if not round.shows_hidden() { return centering(farm.seen) }
  pan = centering(farm.seen + farm.hidden)
  if not round.is_revealed() { return pan }

  // This waits for the replay, since it depends on which turbine wakes first.
  x = farm.hidden[farm.first].spot.x
  Pan { ..pan, east: pan.east.clamp(room_for_first - x, ground.width - room_for_first - x) }
}

fn centering(turbines: [Turbine]) -> Pan {
  Pan {
    east: ground.width / 2 - halfway(turbines.map(turbine => turbine.spot.x)),
    south: ground.depth / 2 - lift - halfway(turbines.map(turbine => turbine.spot.y)),
  }
}

fn halfway(values: [Int]) -> Int {
  (some(least), some(most)) = (values.min(), values.max()) else panic("no turbine is on show")
  (least + most).floor_div(2)
}

// Until the lock, two farms of one shape are drawn in just the same place, whatever their winds,
// their hidden turbines and their places on the map.
pub proof fn place_tells_only_the_shape(one: Round, other: Round, east: Int, south: Int) {
  require not one.shows_hidden() and not other.shows_hidden()
  require one.farm.seen.size == other.farm.seen.size
  require every i, turbine in one.farm.seen {
    other.farm.seen[i].spot.x == turbine.spot.x + east
      and other.farm.seen[i].spot.y == turbine.spot.y + south
  }

  claim every i, turbine in one.farm.seen {
    pan_of(one).place(turbine.spot) == pan_of(other).place(other.farm.seen[i].spot)
  }
}
