// How figures are put on the page.

// Microseconds, as seconds to the nearest tenth.
pub fn tenths(time: Int) -> Text {
  rounded = (time + 50_000).floor_div(100_000)
  sign = if rounded < 0 { "−" } else { "" }
  "{sign}{rounded.abs() / 10}.{rounded.abs() % 10}"
}

expect tenths(0) == "0.0" and tenths(1_249_999) == "1.2" and tenths(9_950_000) == "10.0"
expect tenths(-40_000) == "0.0" and tenths(-1_500_000) == "−1.5"
