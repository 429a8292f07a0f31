// What a player answers, and what it's worth.
import json { Json }
import ./clues { Clue, price_of }
import ./compass { Bearing, Turn }
import ./farm { Farm }

pub const arrow_points = 70
pub const pick_points = 30
pub const full_points = arrow_points + pick_points

// Starts are shown in tenths of a second, so even perfect arithmetic can be this many degrees out.
pub const free_degrees = 3
pub const points_per_degree = 2

// A position among a farm's hidden turbines.
pub type Pick = Int where 0 <= it < 4

pub data Guess { bearing: Bearing, pick: Pick }
pub Guess is Json

// `miss` turns the true wind to the player's.
pub data Score { miss: Turn, is_pick_right: Bool, clues: List<Clue> = [] }

pub fn judge(farm: Farm, guess: Guess, clues: [Clue]) -> Score {
  claim compass.turned(farm.front.bearing(), result.miss) == guess.bearing
  claim result.is_pick_right == wakes_first(farm, guess.pick)
  claim result.clues == clues

  Score {
    miss: compass.turn_between(farm.front.bearing(), guess.bearing),
    is_pick_right: guess.pick == farm.first,
    clues,
  }
}

// This goes by the starts themselves, and not by the answer that the farm names.
spec fn wakes_first(farm: Farm, pick: Pick) -> Bool {
  pick < farm.hidden.size and every rival in farm.hidden {
    farm.hidden[pick].start(farm.front) <= rival.start(farm.front)
  }
}

pub fn Score.for_arrow(self) -> Int {
  claim result == if @miss.abs() <= 3 { 70 } else { max(0, 70 - 2 * (@miss.abs() - 3)) }

  (arrow_points - points_per_degree * (@miss.abs() - free_degrees)).clamp(0, arrow_points)
}

pub fn Score.for_pick(self) -> Int {
  claim result == if @is_pick_right { 30 } else { 0 }

  if @is_pick_right { pick_points } else { 0 }
}

// Clues are paid for out of the arrow's points alone.
pub fn Score.taken_off(self) -> Int {
  claim @for_arrow() - result == max(0, @for_arrow() - price_of(@clues))

  min(price_of(@clues), @for_arrow())
}

pub fn Score.points(self) -> Int {
  claim result - max(0, @for_arrow() - price_of(@clues)) == if @is_pick_right { 30 } else { 0 }
  claim 0 <= result <= 100
  claim (result == 100) == (@miss.abs() <= 3 and @is_pick_right and @clues.is_empty())

  @for_arrow() - @taken_off() + @for_pick()
}

pub proof fn better_answer_never_scores_less(better: Score, worse: Score) {
  require better.miss.abs() <= worse.miss.abs()
    and (better.is_pick_right or not worse.is_pick_right)
    and every clue in better.clues { worse.clues.has(clue) }
  claim better.points() >= worse.points()
}

// No clue costs the pick's points, or more than its own price, or ever adds to a score.
pub proof fn clues_cost_no_more_than_they_say(score: Score, aided: Score, clue: Clue) {
  require aided.miss == score.miss and aided.is_pick_right == score.is_pick_right
  require aided.clues == score.clues + [clue]
  claim score.points() - clue.price <= aided.points() <= score.points()
  claim if score.clues.has(clue) { aided.points() == score.points() }
  claim if score.is_pick_right { aided.points() >= 30 }
}

// A player who reads the farm truly and unaided loses nothing, and one who has it all backward
// earns nothing.
pub proof fn only_the_truth_pays(farm: Farm, guess: Guess, clues: [Clue]) {
  spec apart = (guess.bearing - farm.front.bearing()).abs()
  spec points = judge(farm, guess, clues).points()
  claim (points == 100)
    == ((apart <= 3 or apart >= 357) and wakes_first(farm, guess.pick) and clues.is_empty())
  claim if 90 <= apart <= 270 and not wakes_first(farm, guess.pick) { points == 0 }
}
