import ./hillsides { Hillside }
import ./planting { plant, walk_count }
import ./samples { turbine_at }

fn arrivals_on(number: Int, hillside: Hillside) -> List<Int> {
  shown_starts_of(plant(number, hillside)).map(shown => shown.arrival() / tenth)
}

// The string's ends, the witness, the knot's percent and the wind.
fn figures(working: Working) -> List<Int> {
  [
    working.early.number,
    working.late.number,
    working.witness.number,
    working.percent(),
    working.wind(),
  ]
}

fn figures_on(number: Int, hillside: Hillside) -> List<Int> {
  figures(Working.of(shown_starts_of(plant(number, hillside))))
}

test "an arrival is the shown start less the delay, and may be negative" {
  expect arrivals_on(7, :spur) == [-12, -10, 6, 10, 15, 27]
  expect arrivals_on(7, :iron) == [0, -9, -3, 12, 15, 22, 26, 35]
}

test "the working finds the string, the witness, the knot and the wind" {
  expect figures_on(7, :meadow)[..4] == [1, 8, 7, 93]
  expect figures_on(7, :iron) == [2, 8, 5, 55, 15]
  expect figures_on(7, :ridge) == [1, 8, 5, 63, 284]
  expect figures_on(7, :spur)[..4] == [1, 6, 3, 46]
  expect figures_on(196, :spur) == [1, 6, 2, 38, 280]
}

test "a tie for either end of the string goes to the lower number" {
  expect arrivals_on(16, :spur) == [0, 0, 6, 16, 23, 23]
  expect figures_on(16, :spur) == [1, 5, 4, 70, 274]
  expect arrivals_on(24, :spur) == [0, 0, 7, 15, 8, 12]
  expect figures_on(24, :spur) == [1, 4, 2, 0, 311]
}

// 2 and 3 are as far from the string as each other, on its two sides, and the knot is at 12.5%.
test "a tie for the witness goes to the lower number, and half a percent rounds up" {
  side = each(200, -200)
  working = Working.of([
    ShownStart { number: 1, turbine: turbine_at(100, 300), start: 0 },
    ShownStart { number: 2, turbine: turbine_at(200, 300 + side), start: tenth },
    ShownStart { number: 3, turbine: turbine_at(500, 300 - side), start: 4 * tenth },
    ShownStart { number: 4, turbine: turbine_at(900, 300), start: 8 * tenth },
  ])
  expect figures(working) == [1, 4, 2, 13, 270] and working.knot() == (200.0, 300.0)
}

// The same figures as README.md describes them, in floats, and with nothing from working.stet. The
// wind is that of the one front which fits the three arrivals, so it doesn't go by the knot.
fn plain_figures(farm: Farm) -> List<Int> {
  seen = farm.seen.sorted_by(turbine => turbine.start(farm.front))
  arrivals = seen.map(turbine => {
    shown = (F64(turbine.start(farm.front) - seen[0].start(farm.front)) / 1e5).round()
    shown - F64(turbine.weight.delay) / 1e5
  })

  var early = 0, late = 0, witness = 0, furthest = 0.0
  for i, arrival in arrivals {
    if arrival < arrivals[early] { early = i }
    if arrival > arrivals[late] { late = i }
  }

  places =
    seen.map(it => (F64(it.spot.x - seen[early].spot.x), F64(it.spot.y - seen[early].spot.y)))
  (late_x, late_y) = places[late]
  angle = late_y.atan2(late_x)
  for i, (x, y) in places {
    distance = (y * angle.cos() - x * angle.sin()).abs()
    if distance > furthest + 1e-6 { (witness, furthest) = (i, distance) }
  }

  (x, y) = places[witness]
  (whole, share) = (arrivals[late] - arrivals[early], arrivals[witness] - arrivals[early])
  determinant = late_x * y - late_y * x
  wind = compass.source_of(
    (whole * y - share * late_y) / determinant,
    (share * late_x - whole * x) / determinant,
  )
  [early + 1, late + 1, witness + 1, (100.0 * share / whole).round().to_int_clamped(), wind]
}

// The worst miss in degrees, and how many farms miss by more than the 3° that cost nothing.
// README.md quotes these, so change them together.
table misses(hillside: Hillside) -> (Int, Int) {
  :meadow or :iron or :pastures => (3, 0)
  :ridge                        => (4, 4)
  :spur                         => (5, 28)
}

test "every farm of every walk has a working, whose wind is at most 5° out" {
  set_time_limit(120s)
  hillside = each(Hillside.all)
  var worst = 0, costly = 0
  for number in 1..=walk_count {
    farm = plant(number, hillside)
    working = Working.of(shown_starts_of(farm))
    expect figures(working) == plain_figures(farm)
    miss = compass.turn_between(farm.front.bearing(), working.wind()).abs()
    worst = max(worst, miss)
    if miss > 3 { costly += 1 }
  }

  expect (worst, costly) == misses(hillside)
}
