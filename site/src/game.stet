// The walk, the hillside and the round that are on show, and all that can change them.
import ./address
import ./rules/clues { Clue }
import ./rules/compass { Bearing }
import ./rules/hillsides { Hillside }
import ./rules/logbook as logbooks { Logbook }
import ./rules/moves { Attempt, Question }
import ./rules/panning
import ./rules/planting { WalkNumber }
import ./rules/score { Pick }
import ./rules/starts
import ./saving
import ./scene/arrows { Placement }
import ./scene/frame { Point }
import ./scrolling

// A page that finds a newer logbook goes to where the walk has got to in that one.
live logbook = saving.tab_logbook(on.newer: resume())

var number = address.linked_walk() else @logbook.value.latest else random_number()
pub live walk = @logbook.value.walk(@number)
pub var hillside = @walk.ahead() else Hillside.spur
pub var round = @logbook.value.round_on(@number, @hillside)
pub var shows_summary = @walk.ahead() is none

// How many times a round has been opened afresh.
pub var visits = 0

// A round can't change its own farm or answer, but the functions here replace it. The one on show
// is always this hillside's, and it's revealed just if the walk has its answer.
tested claim @round.farm == @planted

tested claim match @round.phase {
  :revealed(guess) => @walk.guesses.get(Int(@hillside)) == guess
  else => @walk.ahead() == @hillside
}

// The hidden turbines show just if the logbook has a lock, and with the arrow that it has.
tested claim match @logbook.value.locked_arrow(@number, @hillside) {
  some(bearing) => @round.shows_hidden() and @round.arrow == bearing
  none => not @round.shows_hidden()
}

// Only the claim reads this, which would otherwise plant the farm again on every frame of a test.
live planted = planting.plant(@walk.number, @hillside)

pub live scores = @walk.scores()
pub live total = @scores.sum(result => result.points())
pub live clue_total = @scores.sum(result => result.clues.size)

// The round changes on every frame, and views that read only these are spared the work.
pub live farm = @round.farm
pub live phase = @round.phase
pub live is_answering = @phase is :aiming | :picking
pub live has_watched = @phase is :aiming | :picking | :revealed(_)
pub live shows_hidden = @round.shows_hidden()
pub live pan = panning.pan_of(@round)
pub live seen_starts = starts.seen_in_order(@farm)
pub live hidden_starts = starts.hidden_starts(@farm)

pub live question = Question {
  walk: @number,
  hillside: @hillside,
  locked_arrow: if @shows_hidden { @round.arrow } else { none },
}

// This is for an arrow that's made with the slider, and so wasn't drawn anywhere. It's the hill's
// middle, since the map's is downwind of the farm.
pub live middle = Placement { head: Point { x: 550.0, y: 380.0 }.on_map(@pan), length: 220.0 }

// Where the arrow lies. Only its bearing is judged or saved, so the round doesn't have this.
pub var placement = @middle

// The answer on show.
pub live attempt = Attempt {
  question: @question,
  arrow: @round.arrow,
  pick: @round.pick,
  place: @placement,
}

// A walk that hasn't been played here, as long as there's one left.
fn random_number() -> WalkNumber {
  unplayed = @logbook.value.unplayed()
  if unplayed.is_empty() { return 1 + Random.below(planting.walk_count) }
  unplayed[Random.below(unplayed.size)]
}

task open_walk {
  restart on @number

  opened = @number
  @logbook.change(it => it.open(opened))
  address.name_walk(opened)
}

// clock.stet works the round's clock through these.
pub fn play() { @round.play() }

pub fn pause() { @round.stop() }

pub fn seek(clock: Int) { @round.seek(clock) }

pub fn advance(elapsed: Int) { @round.advance(elapsed) }

pub fn aim(bearing: Bearing?) {
  @round.aim(bearing)
  keep_draft()
}

pub fn lock_arrow() {
  @round.lock_arrow()
  keep_draft()
  scrolling.show_hillside()
}

pub fn choose(pick: Pick) {
  @round.choose(pick)
  keep_draft()
}

pub fn place_arrow(placement: Placement) { @placement = placement }

// The arrow's place belongs to one answer.
task forget_place {
  restart on @is_answering, @farm

  @placement = @middle
}

// Brings back an earlier answer to the same question.
pub fn restore(earlier: Attempt<Placement>) {
  @round.aim(earlier.arrow)
  @round.choose(earlier.pick)
  @placement = earlier.place
  if earlier.pick is none {
    save((it, number, hillside) => it.drop_pick(number, hillside))
  }

  keep_draft()
}

// Has a page that Back woke find any newer logbook now, without saving anything.
pub fn catch_up() { @logbook.read_again() }

// Saves what the player has done on the hillside that's on show. A page that Back woke may catch up
// in the middle of this, and so come to another. The change is still offered for the hillside that
// the player saw, and the round is then opened again, to show whether the logbook took it.
fn save(change: pure fn(edit Logbook, WalkNumber, Hillside)) {
  (seen_walk, seen_hillside, visits_before) = (@number, @hillside, @visits)
  @logbook.change(it => change(edit it, seen_walk, seen_hillside))
  if @visits != visits_before { visit(@hillside) }
}

fn keep_draft() {
  draft = @round.draft() else return
  save((it, number, hillside) => it.keep_draft(number, hillside, draft))
}

pub fn take_clue(clue: Clue) {
  save((it, number, hillside) => it.take_clue(number, hillside, clue))
}

pub fn reveal_front() {
  guess = @round.reveal_front() else return
  answered = @hillside
  save((it, number, hillside) => it.record(number, hillside, guess))

  // A page that Back woke gets no replay of an answer that the logbook has refused.
  if @walk.guesses.get(Int(answered)) == guess { visit(answered) }
  if @walk.ahead() is none { saving.record_total(@total) }
}

// Goes on from a replay, to the next hillside or to the summary.
pub fn walk_on() {
  if @walk.ahead() is some(next) { visit(next) } else { @shows_summary = true }
}

pub fn new_walk() {
  @number = random_number()
  resume()
}

// Goes to where the walk has got to.
fn resume() {
  @shows_summary = @walk.ahead() is none
  visit(@walk.ahead() else Hillside.spur)
}

pub fn visit(hillside: Hillside) {
  @visits += 1
  @hillside = hillside
  @round = @logbook.value.round_on(@number, hillside)
  scrolling.show_hillside()
}
