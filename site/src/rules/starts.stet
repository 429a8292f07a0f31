// The starts as the page reports them.
import ./farm { Farm }
import ./round
import ./turbine { Turbine }

// `time` is counted from the first start in view.
pub data Start { turbine: Turbine, time: Int }

// The page shows times in tenths of a second.
pub const tenth = 100_000

pub fn nearest_tenth(time: Int) -> Int {
  claim -50_000 <= time - result * 100_000 < 50_000

  (time + tenth / 2).floor_div(tenth)
}

fn start_of(farm: Farm, turbine: Turbine) -> Start {
  claim result.turbine == turbine
  claim result.time + round.first_start(farm)
    == farm.front.reaches(turbine.spot) + turbine.weight.delay

  Start { turbine, time: turbine.start(farm.front) - round.first_start(farm) }
}

// The turbines in view, from the first to start to the last.
pub fn seen_in_order(farm: Farm) -> List<Start> {
  claim is_permutation(result, farm.seen.map(turbine => start_of(farm, turbine)))
  claim every i in 1..result.size { result[i - 1].time <= result[i].time }
  claim result[0].time == 0

  farm.seen.map(turbine => start_of(farm, turbine)).sorted_by(start => start.time)
}

// The turbines in the fog, in the order of their letters.
pub fn hidden_starts(farm: Farm) -> List<Start> {
  claim result.size == farm.hidden.size
  claim every i, turbine in farm.hidden { result[i] == start_of(farm, turbine) }

  farm.hidden.map(turbine => start_of(farm, turbine))
}

// The times that a player reads never contradict the answer: the turbine that's called first has
// the earliest time in the fog, and it comes after every start in view.
pub proof fn times_bear_out_the_answer(farm: Farm) {
  spec winner = hidden_starts(farm)[farm.first]
  claim every i, other in hidden_starts(farm) {
    i == farm.first or winner.time + 300_000 <= other.time
  }

  claim every start in seen_in_order(farm) { start.time < winner.time }
}
