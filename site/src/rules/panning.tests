import ./round { Draft }
import ./samples { sample_farm }

// The turbines in view run from 100 to 500 across, and from 100 to 600 down. The fog's go on
// to 900.
test "the turbines in view are centered until the lock, and all of them after it" {
  var round = Round.resume(sample_farm(), Draft { arrow: 10, pick: none })
  expect pan_of(Round(sample_farm())) == Pan { east: 250, south: 30 }
  expect pan_of(round) == Pan { east: 250, south: 30 }
  round.lock_arrow()
  expect pan_of(round) == Pan { east: 50, south: 30 }
}
