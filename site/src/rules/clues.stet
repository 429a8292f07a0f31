// The clues that a player can buy, each of which is one step of the working.
import json { Json }
import ./turbine { Turbine }

pub table Clue | title: Str   | price: Int {
  arrivals     | "Arrivals"   | 5
  string       | "The string" | 10
  knot         | "The knot"   | 15
}

pub Clue is Json

// All the clues for these turbines in view, in order. With no delay, an arrival is just a start.
pub fn clues_for(seen: [Turbine]) -> List<Clue> {
  if seen.any(turbine => turbine.weight.delay > 0) {
    [:arrivals, :string, :knot]
  } else {
    [:string, :knot]
  }
}

pub fn next_clue(seen: [Turbine], taken: [Clue]) -> Clue? {
  spec lacks_arrivals = not taken.has(:arrivals)
    and any turbine in seen { turbine.weight != :light }
  claim (result == :arrivals) == lacks_arrivals
  claim (result == :string) == (not lacks_arrivals and not taken.has(:string))
  claim (result == :knot) == (not lacks_arrivals and taken.has(:string) and not taken.has(:knot))

  clues_for(seen).first_where(clue => not taken.has(clue))
}

// However often a clue is listed, it's paid for once.
pub fn price_of(taken: [Clue]) -> Int {
  claim result
    == (if taken.has(:arrivals) { 5 } else { 0 })
      + (if taken.has(:string) { 10 } else { 0 })
      + (if taken.has(:knot) { 15 } else { 0 })

  Clue.all.sum(clue => if taken.has(clue) { clue.price } else { 0 })
}
