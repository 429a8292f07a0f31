// The state of the game, and all that can change it.
import router
import ./rules/compass { Bearing }
import ./rules/hillsides { Hillside }
import ./rules/planting { WalkNumber }
import ./rules/round as rounds
import ./rules/score { Pick }
import ./rules/starts
import ./rules/walk { Walk }

pub var walk = Walk(linked_number() else random_number())
pub var hillside = Hillside.meadow
pub var round = @walk.round_on(@hillside)
pub var shows_summary = false

pub live scores = @walk.scores()
pub live total = @scores.sum(result => result.points())

// The round changes on every frame, and views that read only these are spared the work.
pub live farm = @round.farm
pub live phase = @round.phase
pub live has_watched = @phase is :answering | :revealed(_)
pub live seen_starts = starts.seen_in_order(@farm)
pub live hidden_starts = starts.hidden_starts(@farm)
pub live zero = rounds.first_start(@farm)

// The time that the page's clock shows.
pub live now = @round.clock - @zero

fn linked_number() -> WalkNumber? {
  text = try router.query("walk")
  WalkNumber.of(try text.to_int())
}

fn random_number() -> WalkNumber { 1 + Random.below(planting.walk_count) }

pub fn play_or_pause() {
  if @round.is_playing { @round.stop() } else { @round.play() }
}

pub fn seek(time: Int) { @round.seek(@zero + time) }

pub fn aim(bearing: Bearing?) { @round.aim(bearing) }

pub fn choose(pick: Pick) { @round.choose(pick) }

pub fn reveal_front() {
  guess = @round.reveal_front() else return
  @walk.record(@hillside, guess)
}

// Goes on from a replay, to the next hillside or to the summary.
pub fn walk_on() {
  if @walk.ahead() is some(next) { visit(next) } else { @shows_summary = true }
}

// The number is random, but never the one just walked.
pub fn new_walk() {
  @walk = Walk((@walk.number + Random.below(planting.walk_count - 1)) % planting.walk_count + 1)
  router.replace("?walk={@walk.number}")
  @shows_summary = false
  visit(:meadow)
}

pub fn visit(hillside: Hillside) {
  @hillside = hillside
  @round = @walk.round_on(hillside)
}

// A hidden tab gets no frames, so a long gap counts as a short one, and no start is missed.
const longest_frame_ms = 100.0

task run_clock {
  run while @round.is_playing

  var last_frame = await Window.next_frame()
  loop {
    frame = await Window.next_frame()
    @round.advance((min(frame - last_frame, longest_frame_ms) * 1000.0).round().to_int_clamped())
    last_frame = frame
  }
}
