// How figures are put on the page.
import ./rules/compass { Bearing, Turn }
import ./rules/score { Pick }
import ./rules/starts { nearest_tenth }

// Microseconds, as seconds to the nearest tenth.
pub fn tenths(time: Int) -> Text {
  rounded = nearest_tenth(time)
  sign = if rounded < 0 { "−" } else { "" }
  "{sign}{rounded.abs() / 10}.{rounded.abs() % 10}"
}

expect tenths(0) == "0.0" and tenths(1_249_999) == "1.2" and tenths(9_950_000) == "10.0"
expect tenths(-40_000) == "0.0" and tenths(-1_500_000) == "−1.5"

pub fn wind(bearing: Bearing) -> Text { "{compass.name(bearing)}, {bearing}°" }

const letters: List<Text> = ["A", "B", "C", "D"]

pub fn letter(pick: Pick) -> Str { letters[pick] }

pub fn signed(turn: Turn) -> Text {
  sign = if turn > 0 { "+" } else if turn < 0 { "−" } else { "" }
  "{sign}{turn.abs()}°"
}

pub fn clues(count: Int) -> Text {
  if count == 0 { "no clues" } else { count.with_noun("clue", "clues") }
}
