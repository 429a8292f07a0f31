// One visit to a hillside: watching, answering and the replay, with the clock that runs them.
import json { Json }
import ./compass { Bearing }
import ./farm { Farm }
import ./front { second }
import ./ground { Spot }
import ./score { Guess, Pick }
import ./turbine { Turbine }

// How long the hillside stays still before the first turbine starts.
const hush = 1_500_000

// An answer comes in two steps. Locking the arrow ends the first, and brings out the hidden
// turbines.
pub type Phase = still | watching | aiming | picking | revealed(Guess)

// An answer that hasn't been handed in. One that was saved before the game had locks may have a
// pick and no lock.
pub data Draft { arrow: Bearing?, pick: Pick?, is_locked: Bool = false }
pub Draft is Json

pub type Round {
  pub readonly farm: Farm,
  pub readonly phase: Phase,
  pub readonly clock: Int,
  pub readonly is_playing: Bool = false,
  pub readonly arrow: Bearing? = none,
  pub readonly pick: Pick? = none,
}
  // However the clock is played or dragged, it can't pass the pause until the answer is in.
  claim @phase is :revealed(_) or @clock <= @farm.pause
  // The gust comes before the arrow, and the arrow before the pick. A replay shows its own answer.
  claim match @phase {
    :still | :watching => @arrow is none and @pick is none
    :aiming => @pick is none
    :picking => @arrow is not none and if @pick is some(pick) { pick < @farm.hidden.size }
    :revealed(guess) => @arrow == guess.bearing and @pick == guess.pick
  }
  // These cover any method that's added later, too.
  claim every method { @farm == old @farm }
  claim every method {
    if old @phase is :revealed(_) { @phase == old @phase }
  }
  claim every method except [reveal_front] {
    if @phase is :revealed(_) { old @phase is :revealed(_) }
  }
  // The hidden turbines stand downwind, so the arrow is final once they've been seen.
  claim every method {
    if (old self).shows_hidden() { @shows_hidden() and @arrow == old @arrow }
  }
  claim every method except [lock_arrow] { @shows_hidden() == (old self).shows_hidden() }
  // Only the player changes an answer that's half made, so watching again never loses it.
  claim every method except [aim, choose] { @arrow == old @arrow and @pick == old @pick }
  claim every method {
    if old @phase == :aiming { @phase is :aiming | :picking }
  }

pub fn Round.new(take farm: Farm) -> Round {
  claim result.phase == :still and result.farm == farm and not result.is_playing
  claim every turbine in farm.seen + farm.hidden { not result.is_turning(turbine) }

  clock = first_start(farm) - hush
  Round { farm, phase: :still, clock }
}

// Goes back to the question, with the answer as the player left it.
pub fn Round.resume(take farm: Farm, draft: Draft) -> Round {
  spec has_lock = draft.is_locked and draft.arrow is not none
  spec has_pick = has_lock and draft.pick is some(pick) and pick < old farm.hidden.size
  claim result.farm == farm and result.arrow == draft.arrow
  claim result.phase == if has_lock { :picking } else { :aiming }
  claim result.pick == if has_pick { draft.pick } else { none }

  var round = Round { clock: farm.pause, farm, phase: :aiming, arrow: draft.arrow }
  if draft.is_locked { round.lock_arrow() }
  if draft.pick is some(pick) { round.choose(pick) }
  round
}

pub fn Round.draft(self) -> Draft? {
  if @phase is not :aiming | :picking { return none }
  Draft { arrow: @arrow, pick: @pick, is_locked: @phase == :picking }
}

// Coming back to a round finds it at the same step, with the same arrow and the same pick.
pub proof fn draft_brings_back_the_answer(round: Round) {
  claim (round.draft() is not none) == (round.phase is :aiming | :picking)
  claim if round.draft() is some(draft) {
    back = Round.resume(round.farm, draft)
    back.phase == round.phase and back.arrow == round.arrow and back.pick == round.pick
  }
}

pub fn Round.replay(take farm: Farm, guess: Guess) -> Round {
  claim result.phase == :revealed(guess) and result.farm == farm

  clock = front_arrives(farm)
  Round {
    farm,
    phase: :revealed(guess),
    clock,
    is_playing: true,
    arrow: guess.bearing,
    pick: guess.pick,
  }
}

pub fn Round.is_revealed(self) -> Bool { @phase is :revealed(_) }

pub fn Round.shows_hidden(self) -> Bool { @phase is :picking | :revealed(_) }

pub fn Round.is_turning(self, turbine: Turbine) -> Bool {
  claim result == (@clock >= @farm.front.reaches(turbine.spot) + turbine.weight.delay)

  turbine.start(@farm.front) <= @clock
}

pub proof fn fog_keeps_its_secret(round: Round) {
  require not round.is_revealed()
  claim every turbine in round.farm.hidden { not round.is_turning(turbine) }
}

// The page counts its seconds from here, since any other zero would say something about the front.
pub fn first_start(farm: Farm) -> Int {
  claim result <= farm.pause
  claim any turbine in farm.seen { turbine.start(farm.front) == result }
  claim every turbine in farm.seen + farm.hidden { result <= turbine.start(farm.front) }

  first = farm.seen.min_by(turbine => turbine.start(farm.front)) else panic("no turbine is in view")
  first.start(farm.front)
}

// When the front first touches the map, which is at the corner that faces it.
fn front_arrives(farm: Farm) -> Int {
  farm.front.reaches(Spot {
    x: if farm.front.east < 0 { ground.width } else { 0 },
    y: if farm.front.south < 0 { ground.depth } else { 0 },
  })
}

pub fn Round.opening(self) -> Int {
  // The clock goes back far enough to see every start.
  claim every turbine in @farm.seen + @farm.hidden { result <= turbine.start(@farm.front) }

  if @is_revealed() { front_arrives(@farm) } else { first_start(@farm) - hush }
}

pub fn Round.closing(self) -> Int {
  claim every turbine in @farm.seen { turbine.start(@farm.front) <= result }
  claim every turbine in @farm.hidden { (turbine.start(@farm.front) <= result) == @is_revealed() }

  if not @is_revealed() { return @farm.pause }
  last = @farm.hidden.map(turbine => turbine.start(@farm.front)).max()
    else panic("a farm hides at least two turbines")
  last + second / 2
}

// Carries on from where the clock is, or from the opening if it has run out.
pub fn Round.play(edit self) {
  claim @is_playing and @phase != :still

  if @phase == :still { @phase = :watching }
  if @clock >= @closing() { @clock = @opening() }
  @is_playing = true
}

pub fn Round.stop(edit self) { @is_playing = false }

pub fn Round.advance(edit self, elapsed: Int) {
  // The player is asked for an answer just when the clock gets to the pause.
  claim if old (@phase == :watching and @is_playing) {
    (@phase == :aiming) == (old @clock + elapsed >= @farm.pause)
  }

  if @is_playing { @move_clock(@clock + elapsed) }
}

pub fn Round.seek(edit self, time: Int) {
  claim if old @phase == :watching { (@phase == :aiming) == (time >= @farm.pause) }

  if @phase == :still { return }
  @is_playing = false
  @move_clock(time)
}

fn Round.move_clock(edit self, time: Int) {
  closing = @closing()
  @clock = min(max(time, @opening()), closing)
  if @clock < closing { return }
  @is_playing = false
  if @phase == :watching { @phase = :aiming }
}

pub fn Round.aim(edit self, bearing: Bearing?) {
  claim identical(
    self,
    if old @phase == :aiming { Round { ..old self, arrow: bearing } } else { old self },
  )

  if @phase == :aiming { @arrow = bearing }
}

pub fn Round.lock_arrow(edit self) {
  claim if old (@phase == :aiming and @arrow is not none) {
    identical(self, Round { ..old self, phase: :picking })
  } else {
    identical(self, old self)
  }

  if @phase == :aiming and @arrow is not none { @phase = :picking }
}

pub fn Round.choose(edit self, pick: Pick?) {
  claim if old @phase == :picking and (if pick is some(picked) { picked < @farm.hidden.size }) {
    identical(self, Round { ..old self, pick })
  } else {
    identical(self, old self)
  }

  if pick is some(picked) and picked >= @farm.hidden.size { return }
  if @phase == :picking { @pick = pick }
}

// Hands in the answer and starts the replay, if both halves of it have been given.
pub fn Round.reveal_front(edit self) -> Guess? {
  claim (result is not none) == old (@phase == :picking and @pick is not none)
  claim if result is some(guess) {
    @phase == :revealed(guess) and guess.bearing == old @arrow and guess.pick == old @pick
  }

  claim if result is none { identical(self, old self) }

  if @phase != :picking { return none }
  guess = Guess { bearing: try @arrow, pick: try @pick }
  self = Round.replay(@farm, guess)
  guess
}
