import ./samples { sample_farm }

fn watched() -> Round {
  var round = Round(sample_farm())
  round.play()
  round.advance(60 * second)
  round
}

fn turning(round: Round) -> List<Bool> {
  (round.farm.seen + round.farm.hidden).map(turbine => round.is_turning(turbine))
}

test "turbines start in order, and the clock stops before the fog's do" {
  var round = Round(sample_farm())
  round.advance(60 * second)
  expect round.phase == :still and not turning(round).has(true)
  round.play()
  round.advance(3_600_000)
  expect round.phase == :watching
  expect turning(round) == [true, false, true, false, false, false, false]
  round.advance(60 * second)
  expect round.phase == :aiming and not round.is_playing
  expect turning(round) == [true, true, true, true, false, false, false]
}

test "watching again keeps a half-made answer" {
  var round = watched()
  round.aim(200)
  round.play()
  expect round.clock == -500_000 and round.is_playing
  expect round.phase == :aiming and round.arrow == 200
}

test "an answer needs a locked arrow, and then a turbine that exists" {
  var round = watched()
  round.lock_arrow()
  round.aim(260)
  round.choose(2)
  expect round.phase == :aiming and round.pick is none and round.reveal_front() is none
  round.lock_arrow()
  round.aim(10)
  round.choose(3)
  expect round.reveal_front() is none
  round.choose(2)
  expect round.reveal_front() == Guess { bearing: 260, pick: 2 }
  expect round.clock == 0 and round.is_playing
  round.advance(60 * second)
  expect round.clock == 9_500_000 and not turning(round).has(false)
}

test "a pick can be taken back, and the lock stays" {
  var round = watched()
  round.aim(260)
  round.lock_arrow()
  round.choose(2)
  round.choose(none)
  expect round.draft() == Draft { arrow: 260, pick: none, is_locked: true }
  expect round.reveal_front() is none
}

type Step =
  | play
  | stop
  | advance(u32)
  | seek(i32)
  | aim(Bearing)
  | lock_arrow
  | choose(Pick?)
  | reveal_front

test "nothing changes an answer once it's in" (steps: List<Step>) {
  guess = Guess { bearing: 10, pick: 1 }
  var round = Round.replay(sample_farm(), guess)
  for step in steps {
    match step {
      :play => round.play()
      :stop => round.stop()
      :advance(elapsed) => round.advance(elapsed)
      :seek(time) => round.seek(time)
      :aim(bearing) => round.aim(bearing)
      :lock_arrow => round.lock_arrow()
      :choose(pick) => round.choose(pick)
      :reveal_front => expect round.reveal_front() is none
    }

    expect round.phase == :revealed(guess) and round.arrow == 10 and round.pick == 1
    expect round.opening() <= round.clock <= round.closing()
  }
}
