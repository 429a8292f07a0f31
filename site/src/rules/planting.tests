// Fits a front to just what a player is shown: the places, the delays, and the starts in tenths of
// a second. It's a plain least-squares fit, which shares nothing with the code that plants.
fn fit_front(farm: Farm) -> (F64, F64) {
  count = F64(farm.seen.size)
  middle_x = F64(farm.seen.sum(turbine => turbine.spot.x)) / count
  middle_y = F64(farm.seen.sum(turbine => turbine.spot.y)) / count
  zero = farm.seen.map(turbine => turbine.start(farm.front)).min() else 0
  var xx = 0.0, xy = 0.0, yy = 0.0, xt = 0.0, yt = 0.0
  for turbine in farm.seen {
    shown = (F64(turbine.start(farm.front) - zero) / 1e6).round_to(1)
    time = shown - F64(turbine.weight.delay) / 1e6
    (x, y) = (F64(turbine.spot.x) - middle_x, F64(turbine.spot.y) - middle_y)
    (xx, xy, yy) = (xx + x * x, xy + x * y, yy + y * y)
    (xt, yt) = (xt + x * time, yt + y * time)
  }

  determinant = xx * yy - xy * xy
  ((yy * xt - xy * yt) / determinant, (xx * yt - xy * xt) / determinant)
}

fn expect_solvable(farm: Farm) {
  (east, south) = fit_front(farm)
  expect compass.turn_between(farm.front.bearing(), compass.source_of(east, south)).abs() <= 3
  predicted = farm.hidden.min_by(
    turbine => east * F64(turbine.spot.x)
      + south * F64(turbine.spot.y)
      + F64(turbine.weight.delay) / 1e6
  )
  expect predicted == farm.hidden[farm.first]
}

test "every farm of every walk gets planted, and can be solved from what's shown" {
  set_time_limit(120s)
  hillside = each(Hillside.all)
  for number in 1..=walk_count { expect_solvable(plant(number, hillside)) }
}

test "every farm suits its hillside, and the last three pull at least 18°" {
  set_time_limit(120s)
  hillside = each(Hillside.all)
  for number in 1..=walk_count {
    farm = plant(number, hillside)
    expect farm.seen.size == hillside.seen_count and farm.hidden.size == hillside.hidden_count
    expect (farm.seen + farm.hidden).any(turbine => turbine.weight != :light) == hillside.has_heavy
    expect farm.seen.any(turbine => turbine.weight == :heavy) == hillside.has_heavy
    pulled = pull.pull_of(farm)
    shape = pulled.shape.abs()
    expect if Int(hillside) >= 2 { 18 <= shape < 90 } else { shape < 9 }

    // Planting goes by `pull_of` too, so that's checked here. Each figure is the difference of two
    // bearings in whole degrees, and so may be a degree from the exact angle.
    expect F64(pulled.shape).is_near(plain_pull(farm, has_delays: false), 1.0)
    expect F64(pulled.shape + pulled.delays).is_near(plain_pull(farm, has_delays: true), 1.0)
  }
}

// The degrees clockwise from the wind to an arrow from the early turbines to the late ones. This
// works along and across the wind, and shares nothing with pull.stet.
fn plain_pull(farm: Farm, has_delays: Bool) -> F64 {
  (east, south) = (farm.front.east, farm.front.south)
  var along = 0.0, across = 0.0
  for a in farm.seen {
    for b in farm.seen {
      (x, y) = (b.spot.x - a.spot.x, b.spot.y - a.spot.y)
      delay = if has_delays { b.weight.delay - a.weight.delay } else { 0 }
      later = F64(east * x + south * y + delay)
      along += later * F64(east * x + south * y)
      across += later * F64(east * y - south * x)
    }
  }

  across.atan2(along).to_degrees()
}

test "no two turbines crowd each other, or are labelled with the same start" {
  set_time_limit(120s)
  hillside = each(Hillside.all)
  for number in 1..=walk_count {
    farm = plant(number, hillside)
    spots = farm.seen.map(turbine => turbine.spot) + farm.hidden.map(turbine => turbine.spot)
    for i, a in spots {
      for b in spots[..i] { expect (a.x - b.x).abs() >= 112 or (a.y - b.y).abs() >= 132 }
    }

    times = farm.seen.map(turbine => turbine.start(farm.front)).sorted()
    for i in 1..times.size { expect times[i] - times[i - 1] >= 150_000 }
  }
}

test "winds come from all round, and every letter gets its share of wins" {
  farms = List.filled_by(800, i => plant(i + 1, :spur))
  for eighth in 0..8 {
    expect farms.count(farm => farm.front.bearing() / 45 == eighth) > 60
  }

  for letter in 0..4 { expect farms.count(farm => farm.first == letter) > 100 }
}

test "the wind changes from each hillside to the next" {
  set_time_limit(120s)
  for number in 1..=walk_count {
    winds = Hillside.all.map(hillside => plant(number, hillside).front.bearing())
    for i in 1..winds.size {
      expect compass.turn_between(winds[i - 1], winds[i]).abs() >= 50
    }
  }
}

test "a small miss finds the right hidden turbine, and following a lopsided shape doesn't" {
  set_time_limit(120s)
  hillside = each(Hillside.all)
  for number in 1..=walk_count {
    farm = plant(number, hillside)
    winner = farm.hidden[farm.first]
    for miss in -4..=4 { expect first_if_turned(farm, miss) == winner }
    if Int(hillside) >= 2 {
      expect first_if_turned(farm, pull.pull_of(farm).shape) != winner
    }
  }
}

fn first_if_turned(farm: Farm, degrees: Int) -> Turbine? {
  (east, south, angle) = (F64(farm.front.east), F64(farm.front.south), F64(degrees).to_radians())
  farm.hidden.min_by(
    turbine => (east * angle.cos() - south * angle.sin()) * F64(turbine.spot.x)
      + (east * angle.sin() + south * angle.cos()) * F64(turbine.spot.y)
      + F64(turbine.weight.delay)
  )
}
