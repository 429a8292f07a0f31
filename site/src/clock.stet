// Playing the gust or its replay. The page counts its time from the first start in view.
import ./game
import ./rules/round as rounds
import ./scrolling

pub live zero = rounds.first_start(game.farm)
pub live now = game.round.clock - @zero

fn play() {
  game.play()
  scrolling.show_hillside()
}

pub fn play_or_pause() {
  if game.round.is_playing { game.pause() } else { play() }
}

pub fn watch_again() {
  game.seek(game.round.opening())
  play()
}

pub fn set_to(time: Int) { game.seek(@zero + time) }

// A hidden tab gets no frames, so a long gap counts as a short one, and no start is missed.
const longest_frame_ms = 100.0

task run_clock {
  run while game.round.is_playing

  var last_frame = await Window.next_frame()
  loop {
    frame = await Window.next_frame()
    game.advance((min(frame - last_frame, longest_frame_ms) * 1000.0).round().to_int_clamped())
    last_frame = frame
  }
}
