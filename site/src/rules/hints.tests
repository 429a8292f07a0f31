// What the turbines' places give away to a player who reads no start at all. README.md quotes these
// figures, so change them together. A cleverer guess may do better than the ones tried here.
import ./compass { Bearing }
import ./farm { Farm }
import ./front { Front }
import ./hillsides { Hillside }
import ./panning
import ./planting { plant, walk_count }
import ./round { Round }
import ./score { Guess }
import ./turbine { Turbine }
import ./pull

table hints(hillside: Hillside) -> Hints {
  :meadow   => Hints { toward: 9, away: 6, fog_percent: 48, nearest_percent: 42 }
  :iron     => Hints { toward: 9, away: 7, fog_percent: 55, nearest_percent: 47 }
  :ridge    => Hints { toward: 11, away: 5, fog_percent: 58, nearest_percent: 63 }
  :pastures => Hints { toward: 8, away: 6, fog_percent: 59, nearest_percent: 49 }
  :spur     => Hints { toward: 9, away: 6, fog_percent: 58, nearest_percent: 55 }
}

// For comparison, the mean of 70 for an arrow from the early starts to the late ones.
table eye_points(hillside: Hillside) -> Int {
  :meadow   => 67
  :iron     => 59
  :ridge    => 6
  :pastures => 9
  :spur     => 8
}

data Hints {
  // The mean of 70 for an arrow from the middle of the farm to the middle of the hill, as they're
  // drawn before the lock, and for its opposite.
  toward: Int,
  away: Int,
  // How often an arrow from the middle of the farm to the middle of the hidden turbines points to
  // the right one.
  fog_percent: Int,
  // How often the hidden turbine that's nearest to the middle of the farm wakes first.
  nearest_percent: Int,
}

fn middle_of(turbines: [Turbine]) -> (F64, F64) {
  count = F64(turbines.size)
  (F64(turbines.sum(it => it.spot.x)) / count, F64(turbines.sum(it => it.spot.y)) / count)
}

fn points_for(farm: Farm, bearing: Bearing) -> Int {
  score.judge(farm, Guess { bearing, pick: 0 }, []).for_arrow()
}

fn arrow_to_hill(farm: Farm) -> Bearing {
  ((x, y), pan) = (middle_of(farm.seen), panning.pan_of(Round(farm)))
  compass.source_of(550.0 - (x + F64(pan.east)), 380.0 - (y + F64(pan.south)))
}

fn nearest_wakes_first(farm: Farm) -> Bool {
  (x, y) = middle_of(farm.seen)
  nearest = farm.hidden.min_by(it => (F64(it.spot.x) - x).hypot(F64(it.spot.y) - y))
  nearest == farm.hidden[farm.first]
}

// Picks as if the wind blew from the middle of the farm to the middle of the hidden turbines, at a
// usual pace.
fn fog_pick_wakes_first(farm: Farm) -> Bool {
  ((x, y), (fog_x, fog_y)) = (middle_of(farm.seen), middle_of(farm.hidden))
  supposed = Front.blowing(compass.source_of(fog_x - x, fog_y - y), 9000)
  farm.hidden.min_by(turbine => turbine.start(supposed)) == farm.hidden[farm.first]
}

fn points_by_eye(farm: Farm) -> Int {
  pulled = pull.pull_of(farm)
  points_for(
    farm,
    compass.turned(compass.turned(farm.front.bearing(), pulled.shape), pulled.delays),
  )
}

fn every_farm_on(hillside: Hillside) -> List<Farm> {
  List.filled_by(walk_count, i => plant(i + 1, hillside))
}

fn mean(total: Int) -> Int { (total + walk_count / 2) / walk_count }

test "the turbines' places give away just as much as README.md says" {
  set_time_limit(120s)
  hillside = each(Hillside.all)
  farms = every_farm_on(hillside)
  expect hints(hillside) == Hints {
    toward: mean(farms.sum(farm => points_for(farm, arrow_to_hill(farm)))),
    away: mean(farms.sum(farm => points_for(farm, compass.turned(arrow_to_hill(farm), 180)))),
    fog_percent: mean(100 * farms.count(fog_pick_wakes_first)),
    nearest_percent: mean(100 * farms.count(nearest_wakes_first)),
  }

  expect mean(farms.sum(points_by_eye)) == eye_points(hillside)
}

// A blind arrow earns about 8.
test "an arrow from the farm's middle to the hill's earns at most 12, and so does its opposite" {
  set_time_limit(120s)
  var toward = 0, away = 0
  for farm in every_farm_on(each(Hillside.all)) {
    arrow = arrow_to_hill(farm)
    toward += points_for(farm, arrow)
    away += points_for(farm, compass.turned(arrow, 180))
  }

  expect toward <= 12 * walk_count and away <= 12 * walk_count
}

test "no wind or letter is a good blind guess" {
  set_time_limit(120s)
  hillside = each(Hillside.all)
  farms = every_farm_on(hillside)
  for bearing in 0..360 by 5 {
    expect 7 <= mean(farms.sum(farm => points_for(farm, bearing))) <= 9
  }

  wins = List.filled_by(hillside.hidden_count, letter => farms.count(farm => farm.first == letter))
  expect wins.map(count => mean(100 * count)) == percent_by_letter(hillside)
}

// Letters run from west to east, so an outer and an inner one don't have quite the same chance.
table percent_by_letter(hillside: Hillside) -> List<Int> {
  :meadow   => [36, 26, 38]
  :iron     => [35, 29, 36]
  :ridge    => [32, 36, 32]
  :pastures => [22, 28, 28, 22]
  :spur     => [23, 27, 27, 23]
}

// It may still be upwind of some turbine in view, if it's heavier than that one.
test "every hidden turbine is downwind of the middle of the farm" {
  set_time_limit(120s)
  for farm in every_farm_on(each(Hillside.all)) {
    total = farm.seen.sum(turbine => farm.front.reaches(turbine.spot))
    for turbine in farm.hidden {
      expect farm.front.reaches(turbine.spot) * farm.seen.size > total
    }
  }
}
