// The starts as the page reports them.
import ./farm { Farm }
import ./round
import ./turbine { Turbine }

// `time` is counted from the first start in view.
pub data Start { turbine: Turbine, time: Int }

fn start_of(farm: Farm, turbine: Turbine) -> Start {
  Start { turbine, time: turbine.start(farm.front) - round.first_start(farm) }
}

// The turbines in view, from the first to start to the last.
pub fn seen_in_order(farm: Farm) -> List<Start> {
  claim is_permutation(result, farm.seen.map(turbine => start_of(farm, turbine)))
  claim every i in 1..result.size { result[i - 1].time <= result[i].time }

  farm.seen.map(turbine => start_of(farm, turbine)).sorted_by(start => start.time)
}

// The turbines in the fog, in the order of their letters.
pub fn hidden_starts(farm: Farm) -> List<Start> {
  farm.hidden.map(turbine => start_of(farm, turbine))
}
