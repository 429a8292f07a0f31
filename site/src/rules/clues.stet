// The clues that a player can buy, each of which is one step of the working.
import json { Json }
import ./turbine { Turbine }

pub table Clue | title: Str   | price: Int {
  arrivals     | "Arrivals"   | 5
  string       | "The string" | 10
  knot         | "The knot"   | 15
}

pub Clue is Json

// All the clues for these turbines in view, in order. With no delay, an arrival is just a start.
pub fn clues_for(seen: [Turbine]) -> List<Clue> {
  if seen.any(turbine => turbine.weight.delay > 0) {
    [:arrivals, :string, :knot]
  } else {
    [:string, :knot]
  }
}

pub fn next_clue(seen: [Turbine], taken: [Clue]) -> Clue? {
  clues_for(seen).first_where(clue => not taken.has(clue))
}

// However often a clue is listed, it's paid for once.
pub fn price_of(taken: [Clue]) -> Int {
  Clue.all.sum(clue => if taken.has(clue) { clue.price } else { 0 })
}
