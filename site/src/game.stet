// The state of the game, and all that can change it.
import router
import ./rules/compass { Bearing }
import ./rules/hillsides { Hillside }
import ./rules/planting { WalkNumber }
import ./rules/round as rounds { Round }
import ./rules/score { Pick }
import ./rules/starts

pub var number = linked_number() else random_number()
pub var hillside = Hillside.meadow
pub var round = Round(planting.plant(@number, @hillside))

// The round changes on every frame, and views that read only these are spared the work.
pub live farm = @round.farm
pub live phase = @round.phase
pub live has_watched = @phase is :answering | :revealed(_)
pub live seen_starts = starts.seen_in_order(@farm)
pub live hidden_starts = starts.hidden_starts(@farm)
pub live zero = rounds.first_start(@farm)

// The time that the page's clock shows.
pub live now = @round.clock - @zero

fn linked_number() -> WalkNumber? {
  text = try router.query("walk")
  WalkNumber.of(try text.to_int())
}

fn random_number() -> WalkNumber { 1 + Random.below(planting.walk_count) }

pub fn play_or_pause() {
  if @round.is_playing { @round.stop() } else { @round.play() }
}

pub fn seek(time: Int) { @round.seek(@zero + time) }

pub fn aim(bearing: Bearing?) { @round.aim(bearing) }

pub fn choose(pick: Pick) { @round.choose(pick) }

pub fn reveal_front() { _ = @round.reveal_front() }

// A hidden tab gets no frames, so a long gap counts as a short one, and no start is missed.
const longest_frame_ms = 100.0

task run_clock {
  run while @round.is_playing

  var last_frame = await Window.next_frame()
  loop {
    frame = await Window.next_frame()
    @round.advance((min(frame - last_frame, longest_frame_ms) * 1000.0).round().to_int_clamped())
    last_frame = frame
  }
}
