// A farm that's small enough to work out by hand, for the other tests to share.
import ./farm { Farm }
import ./front { Front }
import ./ground { Spot }
import ./turbine { Turbine, Weight }

// This takes a second to cross each 100 units, from west to east.
pub const west_wind = Front { east: 10_000, south: 0 }

pub fn turbine_at(x: Int, y: Int, weight: Weight = :light) -> Turbine {
  Turbine { spot: Spot { x, y }, weight }
}

// The west wind starts these at 1.0, 3.2, 3.0 and 5.5 seconds.
pub fn sample_seen() -> List<Turbine> {
  [
    turbine_at(100, 100),
    turbine_at(200, 400, weight: :heavy),
    turbine_at(300, 200),
    turbine_at(500, 600, weight: :medium),
  ]
}

// It starts these at 8.2, 7.5 and 9.0 seconds, though it reaches the heavy one first.
pub fn sample_hidden() -> List<Turbine> {
  [turbine_at(700, 600, weight: :heavy), turbine_at(750, 100), turbine_at(900, 350)]
}

pub fn sample_farm() -> Farm {
  Farm.of(west_wind, sample_seen(), sample_hidden()) catch flaw { panic("the sample is {flaw}") }
}
