// A farm is one puzzle: a front, the turbines in view, and the turbines in the fog.
import ./front { Front }
import ./ground { Spot }
import ./layout
import ./turbine { Turbine }

// The first hidden turbine beats the rest by at least this much, so it's never a photo finish.
pub const least_lead = 300_000

// The clock runs on for this long after the last start in view.
const linger = 300_000

pub type Flaw = too_straight | nothing_to_choose | fog_wakes_early | no_clear_first

// Only `Farm.of` makes a farm, and nothing changes one, so these hold for all that the page shows.
pub type Farm {
  pub readonly front: Front,
  pub readonly seen: List<Turbine>,
  pub readonly hidden: List<Turbine>,
  // The position in `hidden` of the turbine that wakes next.
  pub readonly first: Int,
  // When the clock stops for the player to answer.
  pub readonly pause: Int,
}
  claim layout.is_broad(spots_of(@seen))
  claim @hidden.size >= 2 and leads(@front, @hidden, @first)
  claim every turbine in @seen { turbine.start(@front) <= @pause }
  claim every turbine in @hidden { turbine.start(@front) > @pause }

pub fn spots_of(turbines: [Turbine]) -> List<Spot> { turbines.map(turbine => turbine.spot) }

spec fn leads(front: Front, hidden: [Turbine], first: Int) -> Bool {
  0 <= first < hidden.size and every other in 0..hidden.size {
    other == first or hidden[first].start(front) + least_lead <= hidden[other].start(front)
  }
}

spec fn sleeps_through(front: Front, seen: [Turbine], hidden: [Turbine]) -> Bool {
  every early in seen {
    every late in hidden { early.start(front) + linger < late.start(front) }
  }
}

pub fn Farm.of(front: Front, take seen: List<Turbine>, take hidden: List<Turbine>) -> Farm {
  claim succeeds
    == (layout.is_broad(spots_of(seen))
      and hidden.size >= 2
      and sleeps_through(front, seen, hidden)
      and any first in 0..hidden.size { leads(front, hidden, first) })
  claim if succeeds {
    result.front == front and result.seen == seen and result.hidden == hidden
  }

  if not layout.is_broad(spots_of(seen)) { fail Flaw.too_straight }
  if hidden.size < 2 { fail Flaw.nothing_to_choose }
  pause = pause_after(front, seen)
  if hidden.any(turbine => turbine.start(front) <= pause) { fail Flaw.fog_wakes_early }
  first = clear_first(front, hidden) else fail Flaw.no_clear_first
  Farm { front, seen, hidden, first, pause }
}

pub fn pause_after(front: Front, seen: [Turbine]) -> Int {
  require not seen.is_empty()

  last = seen.max_by(turbine => turbine.start(front)) else panic("no turbine is in view")
  last.start(front) + linger
}

fn clear_first(front: Front, hidden: [Turbine]) -> Int? {
  claim if result is some(first) { leads(front, hidden, first) }
  claim if result is none {
    every first in 0..hidden.size { not leads(front, hidden, first) }
  }

  for first in 0..hidden.size {
    if has_lead(front, hidden, first) { return first }
  }

  none
}

fn has_lead(front: Front, hidden: [Turbine], first: Int) -> Bool {
  require 0 <= first < hidden.size
  claim result == leads(front, hidden, first)

  for other, rival in hidden {
    if other != first and rival.start(front) < hidden[first].start(front) + least_lead {
      return false
    }
  }

  true
}

// A player who picks a turbine that nothing beats is never told that it was another.
pub proof fn no_fair_pick_loses(farm: Farm, pick: Int) {
  require 0 <= pick < farm.hidden.size
  claim (pick == farm.first) == every rival in farm.hidden {
    farm.hidden[pick].start(farm.front) <= rival.start(farm.front)
  }
}

// The rules above are stated with the code's own limits and helpers, and would follow a slip in
// one. These say what a player is promised, in plain figures and of the turbines themselves.

// In every direction (east, south), two of the turbines in view are at least 130 units apart.
pub proof fn farm_is_never_nearly_a_line(farm: Farm, east: Int, south: Int) {
  claim any a in farm.seen {
    any b in farm.seen {
      gap = east * (b.spot.x - a.spot.x) + south * (b.spot.y - a.spot.y)
      gap * gap >= 130 * 130 * (east * east + south * south)
    }
  }

  layout.broad_layout_fits_no_narrow_strip(spots_of(farm.seen), east, south)
}

// No other front would start the turbines in view with the same gaps between them.
pub proof fn starts_fix_the_front(farm: Farm, other: Front) {
  require other != farm.front
  claim any a in farm.seen {
    any b in farm.seen {
      b.start(other) - a.start(other) != b.start(farm.front) - a.start(farm.front)
    }
  }

  layout.broad_layout_fixes_the_front(spots_of(farm.seen), farm.front, other)
}
