// Help with solving a hillside: the clues that are on offer and on show, and the switches for the
// arrivals and the working.
import ./game
import ./rules/clues { Clue }
import ./rules/working as workings { Working }
import ./scrolling

pub var shows_working = false
var prefers_arrivals = true

pub live shown_starts = workings.shown_starts_of(game.farm)
pub live working = Working.of(@shown_starts)
pub live taken_clues = game.walk.clues_on(game.hillside)
pub live shown_clues = game.walk.clues_shown(game.hillside, @shows_working)
pub live shows_arrivals = @prefers_arrivals and @shown_clues.has(:arrivals)

pub live offered_clue = if game.phase == :aiming {
  clues.next_clue(game.farm.seen, @taken_clues)
} else {
  none
}

// No clue shows before the gust has been watched.
tested claim @shown_clues.is_empty() or game.has_watched

pub fn take_clue(clue: Clue) {
  if @offered_clue != clue { return }
  game.take_clue(clue)
  scrolling.show_hillside()
}

pub fn show_arrivals(is_on: Bool) {
  @prefers_arrivals = is_on
  scrolling.show_hillside()
}

pub fn show_working(is_on: Bool) {
  // Answers and clues are in the logbook, and every change to that is saved.
  claim never uses Storage

  @shows_working = is_on
  scrolling.show_hillside()
}

task reset_switches {
  restart on game.visits

  @shows_working = false
  @prefers_arrivals = true
}
