// What the turbines' places give away to a player who reads no start at all. README.md quotes these
// figures, so change them together. A cleverer guess may do better than the ones tried here.
import ./compass { Bearing }
import ./farm { Farm }
import ./front { Front }
import ./hillsides { Hillside }
import ./planting { plant, walk_count }
import ./score { Guess }
import ./turbine { Turbine }
import ./pull

table hints(hillside: Hillside) -> Hints {
  :meadow   => Hints { still_points: 51, still_percent: 79, fog_points: 36, nearest_percent: 42 }
  :iron     => Hints { still_points: 52, still_percent: 79, fog_points: 37, nearest_percent: 47 }
  :ridge    => Hints { still_points: 40, still_percent: 74, fog_points: 33, nearest_percent: 63 }
  :pastures => Hints { still_points: 43, still_percent: 68, fog_points: 42, nearest_percent: 49 }
  :spur     => Hints { still_points: 35, still_percent: 62, fog_points: 36, nearest_percent: 55 }
}

// For comparison, the mean of 70 for an arrow from the early starts to the late ones.
table eye_points(hillside: Hillside) -> Int {
  :meadow   => 67
  :iron     => 59
  :ridge    => 6
  :pastures => 9
  :spur     => 8
}

data Hints {
  // The mean of 70 for an arrow from the middle of the farm to the middle of the map.
  still_points: Int,
  // How often that arrow points to the right hidden turbine.
  still_percent: Int,
  // The mean for an arrow from the middle of the farm to the middle of the hidden turbines.
  fog_points: Int,
  // How often the hidden turbine that's nearest to the middle of the farm wakes first.
  nearest_percent: Int,
}

fn middle_of(turbines: [Turbine]) -> (F64, F64) {
  count = F64(turbines.size)
  (F64(turbines.sum(it => it.spot.x)) / count, F64(turbines.sum(it => it.spot.y)) / count)
}

fn points_for(farm: Farm, bearing: Bearing) -> Int {
  score.judge(farm, Guess { bearing, pick: 0 }).for_arrow()
}

fn points_toward(farm: Farm, target: (F64, F64)) -> Int {
  (x, y) = middle_of(farm.seen)
  points_for(farm, compass.source_of(target.0 - x, target.1 - y))
}

fn nearest_wakes_first(farm: Farm) -> Bool {
  (x, y) = middle_of(farm.seen)
  nearest = farm.hidden.min_by(it => (F64(it.spot.x) - x).hypot(F64(it.spot.y) - y))
  nearest == farm.hidden[farm.first]
}

// Picks as if the wind blew from the middle of the farm to the middle of the map, at a usual pace.
fn still_pick_wakes_first(farm: Farm) -> Bool {
  (x, y) = middle_of(farm.seen)
  supposed = Front.blowing(compass.source_of(550.0 - x, 380.0 - y), 9000)
  farm.hidden.min_by(turbine => turbine.start(supposed)) == farm.hidden[farm.first]
}

fn points_by_eye(farm: Farm) -> Int {
  pulled = pull.pull_of(farm)
  points_for(
    farm,
    compass.turned(compass.turned(farm.front.bearing(), pulled.shape), pulled.weight),
  )
}

fn every_farm_on(hillside: Hillside) -> List<Farm> {
  List.filled_by(walk_count, i => plant(i + 1, hillside))
}

fn mean(total: Int) -> Int { (total + walk_count / 2) / walk_count }

test "the turbines' places give away just as much as README.md says" {
  set_time_limit(120s)
  hillside = each(Hillside.all)
  farms = every_farm_on(hillside)
  expect hints(hillside) == Hints {
    still_points: mean(farms.sum(farm => points_toward(farm, (550.0, 380.0)))),
    still_percent: mean(100 * farms.count(still_pick_wakes_first)),
    fog_points: mean(farms.sum(farm => points_toward(farm, middle_of(farm.hidden)))),
    nearest_percent: mean(100 * farms.count(nearest_wakes_first)),
  }

  expect mean(farms.sum(points_by_eye)) == eye_points(hillside)

  // The hint is rough: it's within the 3° that earn full points on under a fifth of the farms.
  expect farms.count(farm => points_toward(farm, (550.0, 380.0)) == 70) < walk_count / 5
}

// A blind arrow earns about 8.
test "an arrow from the farm's middle to the hill's earns at most 12, and so does its opposite" {
  set_time_limit(120s)
  var toward = 0, away = 0
  for farm in every_farm_on(each(Hillside.all)) {
    (x, y) = middle_of(farm.seen)
    arrow = compass.source_of(550.0 - x, 380.0 - y)
    toward += points_for(farm, arrow)
    away += points_for(farm, compass.turned(arrow, 180))
  }

  expect toward <= 12 * walk_count and away <= 12 * walk_count
}

test "no wind or letter is a good blind guess" {
  set_time_limit(120s)
  hillside = each(Hillside.all)
  farms = every_farm_on(hillside)
  for bearing in 0..360 by 5 {
    expect 7 <= mean(farms.sum(farm => points_for(farm, bearing))) <= 9
  }

  wins = List.filled_by(hillside.hidden_count, letter => farms.count(farm => farm.first == letter))
  expect wins.map(count => mean(100 * count)) == percent_by_letter(hillside)
}

// Letters run from west to east, so an outer and an inner one don't have quite the same chance.
table percent_by_letter(hillside: Hillside) -> List<Int> {
  :meadow   => [36, 26, 38]
  :iron     => [35, 29, 36]
  :ridge    => [32, 36, 32]
  :pastures => [22, 28, 28, 22]
  :spur     => [23, 27, 27, 23]
}

// It may still be upwind of some turbine in view, if it's heavier than that one.
test "every hidden turbine is downwind of the middle of the farm" {
  set_time_limit(120s)
  for farm in every_farm_on(each(Hillside.all)) {
    total = farm.seen.sum(turbine => farm.front.reaches(turbine.spot))
    for turbine in farm.hidden {
      expect farm.front.reaches(turbine.spot) * farm.seen.size > total
    }
  }
}
