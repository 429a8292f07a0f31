// How to find the wind from three turbines, with nothing but what the page shows.
//
// The front reaches each place along a straight string in turn, at a steady pace. So some place on
// it was reached just when a third turbine was, and the edge then ran through both.
import ./compass { Bearing }
import ./farm { Farm }
import ./front { Front }
import ./layout
import ./starts { nearest_tenth, tenth }
import ./turbine { Turbine }

// A turbine in view as a player sees it: with its number, and its start rounded to a tenth.
pub data ShownStart { number: Int, turbine: Turbine, start: Int }

pub fn shown_starts_of(farm: Farm) -> List<ShownStart> {
  claim result.size == farm.seen.size
  claim every i, start in starts.seen_in_order(farm) {
    result[i].number == i + 1
      and result[i].turbine == start.turbine
      and result[i].start == nearest_tenth(start.time) * 100_000
  }

  in_order = starts.seen_in_order(farm)
  List.filled_by(in_order.size, i => ShownStart {
    number: i + 1,
    turbine: in_order[i].turbine,
    start: nearest_tenth(in_order[i].time) * tenth,
  })
}

pub fn ShownStart.arrival(self) -> Int {
  claim result + @turbine.weight.delay == @start

  @start - @turbine.weight.delay
}

// The string runs from `early` to `late`.
pub data Working { early: ShownStart, late: ShownStart, witness: ShownStart }

// Of several that tie, `min_by` and `max_by` give the first, which has the lowest number.
pub fn Working.of(shown_starts: [ShownStart]) -> Working {
  require not shown_starts.is_empty()
  require every i, shown in shown_starts { shown.number == i + 1 }
  claim shown_starts.has(result.early)
    and shown_starts.has(result.late)
    and shown_starts.has(result.witness)
  claim every other in shown_starts {
    (result.early.arrival(), result.early.number) <= (other.arrival(), other.number)
  }

  claim every other in shown_starts {
    (other.arrival(), result.late.number) <= (result.late.arrival(), other.number)
  }

  claim every other in shown_starts {
    (offset(result.early, result.late, other), result.witness.number)
      <= (offset(result.early, result.late, result.witness), other.number)
  }

  early = shown_starts.min_by(it => it.arrival()) else panic("no turbine is in view")
  late = shown_starts.max_by(it => it.arrival()) else panic("no turbine is in view")
  witness = shown_starts.max_by(it => offset(early, late, it)) else panic("no turbine is in view")
  Working { early, late, witness }
}

// How far a turbine is from the string's line, times the string's length.
fn offset(early: ShownStart, late: ShownStart, other: ShownStart) -> Int {
  layout.doubled_area(early.turbine.spot, late.turbine.spot, other.turbine.spot).abs()
}

// The wind took `span` to run the whole string, and `part` of that to get to the knot.
fn Working.span(self) -> Int { @late.arrival() - @early.arrival() }

fn Working.part(self) -> Int { @witness.arrival() - @early.arrival() }

// How far along the string the knot is, with halves rounded up.
pub fn Working.percent(self) -> Int {
  require @span() > 0
  claim (2 * result - 1) * @span() <= 200 * @part() < (2 * result + 1) * @span()

  (200 * @part() + @span()).floor_div(2 * @span())
}

// Where the knot is on the map, unrounded.
pub fn Working.knot(self) -> (F64, F64) {
  require @span() > 0

  (from, to) = (@early.turbine.spot, @late.turbine.spot)
  share = F64(@part()) / F64(@span())
  (F64(from.x) + share * F64(to.x - from.x), F64(from.y) + share * F64(to.y - from.y))
}

// The way the wind went, east and south: square to the line from the knot to the witness, and
// toward the string's later end. That line is stretched by `span`, to keep it in whole numbers.
fn Working.travel(self) -> (Int, Int) {
  (from, to, witness) = (@early.turbine.spot, @late.turbine.spot, @witness.turbine.spot)
  line_x = @span() * (witness.x - from.x) - @part() * (to.x - from.x)
  line_y = @span() * (witness.y - from.y) - @part() * (to.y - from.y)
  if layout.doubled_area(from, to, witness) > 0 { (line_y, -line_x) } else { (-line_y, line_x) }
}

pub fn Working.wind(self) -> Bearing {
  (east, south) = @travel()
  compass.source_of(F64(east), F64(south))
}

// Two farms that show the same turbines with the same starts have the same clues, whatever their
// winds, their hidden turbines and the parts of their times that were rounded away.
pub proof fn clues_tell_only_what_is_shown(one: Farm, other: Farm) {
  spec ones = starts.seen_in_order(one)
  spec others = starts.seen_in_order(other)

  require ones.size == others.size
  require every i, start in ones {
    start.turbine == others[i].turbine
      and nearest_tenth(start.time) == nearest_tenth(others[i].time)
  }

  claim shown_starts_of(one) == shown_starts_of(other)
  claim Working.of(shown_starts_of(one)) == Working.of(shown_starts_of(other))
}

// The method itself is exact, so only rounding can put it out. If the three arrivals are a front's
// own, the way that it gives is that front's, and not its opposite.
pub proof fn true_arrivals_give_the_true_wind(working: Working, front: Front, zero: Int) {
  spec area = offset(working.early, working.late, working.witness)

  require every it in [working.early, working.late, working.witness] {
    it.arrival() == front.reaches(it.turbine.spot) - zero
  }

  claim working.travel() == (area * front.east, area * front.south)
}
