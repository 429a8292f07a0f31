import ./hillsides { Hillside }
import ./planting
import ./round { Draft }
import ./samples { sample_farm }
import ./score { Guess }

// The turbines in view run from 100 to 500 across, and from 100 to 600 down. The fog's go on
// to 900.
test "the turbines in view are centered until the lock, and all of them after it" {
  var round = Round.resume(sample_farm(), Draft { arrow: 10, pick: none })
  expect pan_of(Round(sample_farm())) == Pan { east: 250, south: 28 }
  expect pan_of(round) == Pan { east: 250, south: 28 }
  round.lock_arrow()
  expect pan_of(round) == Pan { east: 50, south: 28 }
}

// scene/labels.tests finds that a label goes at most 44 units to each side of its foot, or 68 if it
// says "1st", and 62 down. The skyline is above 50.
fn expect_room(round: Round, turbine: Turbine, side: Int) {
  (x, y) = pan_of(round).place(turbine.spot)
  expect side <= x <= 1100 - side and 50 <= y <= 760 - 62
}

test "every label of every farm is on the hill, at each step" {
  set_time_limit(120s)
  hillside = each(Hillside.all)
  for number in 1..=planting.walk_count {
    farm = planting.plant(number, hillside)
    still = Round(farm)
    locked = Round.resume(farm, Draft { arrow: 0, pick: none, is_locked: true })
    replay = Round.replay(farm, Guess { bearing: 0, pick: 0 })
    for turbine in farm.seen { expect_room(still, turbine, 44) }
    for turbine in farm.seen + farm.hidden {
      expect_room(locked, turbine, 44)
      expect_room(replay, turbine, if turbine == farm.hidden[farm.first] { 68 } else { 44 })
    }
  }
}
