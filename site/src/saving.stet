// What the browser keeps. The game goes on if none of it can be saved.
import storage
import ./rules/logbook { Logbook }
import ./rules/walk { Walk }

// Each tab has a logbook of its own, which outlasts a reload.
//
// Back can wake an earlier page of the tab, which may not hear what a later one has saved until it
// next reads or changes the logbook. `on.newer` is called then, before any change is made.
pub helper tab_logbook(on.newer) {
  // Before there was a logbook a tab kept just one walk, and it may have been open since then.
  live old_walk = storage.slot<Walk?>("walk", none, area: :tab)

  live slot = storage.slot(
    "logbook",
    Logbook(@old_walk.value),
    area: :tab,
    shows_notice: false,
    on.outside_change: on.newer(),
  )

  pub live value = @slot.value

  pub fn change(make_change: pure fn(edit Logbook)) { @slot.change(make_change) }

  pub fn read_again() { @slot.read_again() }
}

// All tabs share the best total.
live saved_best = storage.slot("best", 0, shows_notice: false)

pub live best = @saved_best.value

pub fn record_total(total: Int) { @saved_best.change(it => it = max(it, total)) }
