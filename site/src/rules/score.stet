// What a player answers, and what it's worth.
import json { Json }
import ./compass { Bearing, Turn }
import ./farm { Farm }

pub const arrow_points = 70
pub const pick_points = 30
pub const full_points = arrow_points + pick_points

// Starts are shown in tenths of a second, so even perfect arithmetic can be this many degrees out.
pub const free_degrees = 3
pub const points_per_degree = 2

// A position among a farm's hidden turbines.
pub type Pick = Int where 0 <= it < 4

pub data Guess { bearing: Bearing, pick: Pick }
pub Guess is Json

// `miss` turns the true wind to the player's.
pub data Score { miss: Turn, is_pick_right: Bool }

pub fn judge(farm: Farm, guess: Guess) -> Score {
  Score {
    miss: compass.turn_between(farm.front.bearing(), guess.bearing),
    is_pick_right: guess.pick == farm.first,
  }
}

pub fn Score.for_arrow(self) -> Int {
  (arrow_points - points_per_degree * (@miss.abs() - free_degrees)).clamp(0, arrow_points)
}

pub fn Score.for_pick(self) -> Int {
  if @is_pick_right { pick_points } else { 0 }
}

pub fn Score.points(self) -> Int {
  claim 0 <= result <= 100
  claim (result == 100) == (@miss.abs() <= 3 and @is_pick_right)

  @for_arrow() + @for_pick()
}

pub proof fn better_answer_never_scores_less(better: Score, worse: Score) {
  require better.miss.abs() <= worse.miss.abs()
    and (better.is_pick_right or not worse.is_pick_right)
  claim better.points() >= worse.points()
}
