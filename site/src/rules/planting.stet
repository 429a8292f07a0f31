// Lays out farms at random. This only proposes them, and `Farm.of` decides whether one keeps the
// rules. What's checked here is whether it makes a good puzzle.
import math { tau }
import random { Rng }
import ./compass { Bearing, Turn }
import ./farm { Farm }
import ./front { Front }
import ./ground { Spot }
import ./hillsides { Hillside, Outline }
import ./pull
import ./turbine { Turbine }

// A player who is this many degrees out still finds the right hidden turbine.
const forgiven_miss = 4

// A lopsided farm's shape pulls at least this many degrees, and a round one's pulls less than half.
const strong_pull = 18

// A turbine keeps this far from the edge, and from its neighbors, so that it and its labels fit.
const margin = 60
const room_across = 112
const room_down = 132

// Starts in view are this far apart, so that the eye and the labels can put them in order.
const least_gap = 150_000

// The fog's turbines stand this far from any in view, and start within this long of the pause.
const fog_distance = 190
const fog_window = 2_200_000

// A layout that has no room left after this many tries is given up.
const tries_per_layout = 300

// A walk's number settles its five farms. There are few enough for a test to plant them all.
pub const walk_count = 9999
pub type WalkNumber = Int where 1 <= it <= walk_count

pub fn plant(number: WalkNumber, hillside: Hillside) -> Farm {
  var rng = random.stream(number, Int(hillside))

  // The wind is chosen once, or those that are easy to lay out would come up more often.
  bearing = wind_on(number, hillside)
  pace = 8000 + rng.below(2000)
  loop {
    farm = propose(hillside, Front.blowing(bearing, pace), edit rng) else continue
    if is_good_puzzle(hillside, farm, pace) { return farm }
  }
}

// Each wind of a walk is at least 50° from the one before, so no two in a row feel the same.
fn wind_on(number: WalkNumber, hillside: Hillside) -> Bearing {
  var rng = random.new(number)
  var bearing = rng.below(360)
  for _ in 0..Int(hillside) { bearing += 50 + rng.below(261) }
  bearing % 360
}

fn propose(hillside: Hillside, front: Front, edit rng: Rng) -> Farm? {
  seen = try plant_seen(hillside, front, edit rng)
  hidden = try plant_hidden(hillside, front, seen, edit rng)
  Farm.of(front, seen, hidden) catch _ { none }
}

fn plant_seen(hillside: Hillside, front: Front, edit rng: Rng) -> List<Turbine>? {
  weights = hillside.weights()
  slant = rng.float() * tau
  var seen = List<Turbine>()
  for _ in 0..tries_per_layout {
    spot = spot_in(hillsides.outline(hillside), slant, front.bearing(), edit rng) else continue
    turbine = Turbine { spot, weight: weights[seen.size % weights.size] }
    start = turbine.start(front)
    is_distinct = seen.all(other => (other.start(front) - start).abs() >= least_gap)
    if is_distinct and has_room(spot, seen) { seen.push(turbine) }
    if seen.size == hillside.seen_count { return by_position(seen) }
  }

  none
}

// The oval is set a little upwind, to leave room for the turbines that wake after it.
fn spot_in(outline: Outline, slant: F64, wind: Bearing, edit rng: Rng) -> Spot? {
  (along, across) = (rng.float() * 2.0 - 1.0, rng.float() * 2.0 - 1.0)
  if along.hypot(across) > 1.0 or along.abs() < outline.gap { return none }
  (length, breadth) = (along * outline.half_length, across * outline.half_breadth)
  (east, south) = compass.travel_from(wind)
  x = F64(ground.width / 2) - 110.0 * east + length * slant.cos() - breadth * slant.sin()
  y = F64(ground.depth / 2) - 110.0 * south + length * slant.sin() + breadth * slant.cos()
  Spot {
    x: try x.round().to_int(low: margin, high: ground.width - margin),
    y: try y.round().to_int(low: margin, high: ground.depth - margin),
  }
}

fn plant_hidden(
  hillside: Hillside,
  front: Front,
  seen: [Turbine],
  edit rng: Rng,
) -> List<Turbine>? {
  weights = hillside.weights()
  pause = farm.pause_after(front, seen)
  var hidden = List<Turbine>()
  for _ in 0..tries_per_layout {
    spot = Spot {
      x: margin + rng.below(ground.width - 2 * margin),
      y: margin + rng.below(ground.depth - 2 * margin),
    }

    turbine = Turbine { spot, weight: weights[rng.below(weights.size)] }
    if not (pause < turbine.start(front) <= pause + fog_window) { continue }
    if is_in_fog(spot, seen) and has_room(spot, hidden) { hidden.push(turbine) }
    if hidden.size == hillside.hidden_count { return by_position(hidden) }
  }

  none
}

fn is_in_fog(spot: Spot, seen: [Turbine]) -> Bool {
  seen.all(other => ground.squared_distance(spot, other.spot) >= fog_distance * fog_distance)
}

fn has_room(spot: Spot, others: [Turbine]) -> Bool {
  others.all(
    other => (other.spot.x - spot.x).abs() >= room_across
      or (other.spot.y - spot.y).abs() >= room_down
  )
}

// The hidden turbines are lettered in this order, so it mustn't have anything to do with the wind.
fn by_position(turbines: [Turbine]) -> List<Turbine> {
  turbines.sorted_by(turbine => (turbine.spot.x, turbine.spot.y))
}

// A near miss should find the right turbine, and following a lopsided farm's shape should not.
fn is_good_puzzle(hillside: Hillside, farm: Farm, pace: Int) -> Bool {
  misses = [forgiven_miss, -forgiven_miss]
  if misses.any(miss => lead_if_turned(farm, pace, miss) < near_tie) { return false }
  shape = pull.pull_of(farm).shape
  if not hillside.is_lopsided() { return shape.abs() < strong_pull / 2 }
  shape.abs() >= strong_pull and lead_if_turned(farm, pace, shape) < -near_tie
}

// A turned front is rounded, so a lead that's smaller than this could go either way.
const near_tie = 10_000

// How far the first hidden turbine would be ahead of the others if the wind were turned.
fn lead_if_turned(farm: Farm, pace: Int, miss: Turn) -> Int {
  turned = Front.blowing(compass.turned(farm.front.bearing(), miss), pace)
  var starts = farm.hidden.map(turbine => turbine.start(turned))
  winner = starts.remove(farm.first)
  (starts.min() else panic("a farm hides at least two turbines")) - winner
}
