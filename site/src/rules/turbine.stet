// A turbine has a place and a size. It has no heading, so there's none that could give the wind
// away.
import ./front { Front }
import ./ground { Spot }

// The delay is how many microseconds a rotor of this size stands still after the front reaches it.
pub table Weight | label: Str | delay: Int {
  light          | "Light"    | 0
  medium         | "Medium"   | 500_000
  heavy          | "Heavy"    | 1_200_000
}

pub data Turbine { spot: Spot, weight: Weight }

pub fn Turbine.start(self, front: Front) -> Int {
  claim result == front.east * @spot.x + front.south * @spot.y + @weight.delay

  front.reaches(@spot) + @weight.delay
}

// These are the delays that the page and README.md give.
claim Weight.light.delay == 0 and Weight.medium.delay == 500_000 and Weight.heavy.delay == 1_200_000

// Nothing turns before the wind gets to it, and a heavier machine on the same spot is never sooner.
pub proof fn weight_only_delays(spot: Spot, front: Front) {
  claim front.reaches(spot) <= Turbine { spot, weight: :light }.start(front)
  claim Turbine { spot, weight: :light }.start(front)
    < Turbine { spot, weight: :medium }.start(front)
  claim Turbine { spot, weight: :medium }.start(front)
    < Turbine { spot, weight: :heavy }.start(front)
}
