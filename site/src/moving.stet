// What counts as one move, and Undo.
import browser
import ./game
import ./history
import ./rules/moves { Attempt }
import ./rules/score { Pick }
import ./scene/arrows { Placement }
import ./scene/sketching

// The pointers that are on the hill or a slider, and the answer from before the first came down.
data Drag { pointers: List<Int>, start: Attempt<Placement> }

var drag: Drag? = none

// The answer without what a drag is doing to it, since that's no move until the drag ends.
fn settled() -> Attempt<Placement> {
  if @drag is some(held) { game.attempt.with_arrow_of(held.start) } else { game.attempt }
}

// Makes a change to the answer, as one move.
pub fn make(change: fn()) {
  before = settled()
  change()
  history.note(before, settled())
}

pub fn choose(pick: Pick) { make(() => game.choose(pick)) }

// The browser calls a finger primary if no other was on the screen as it came down.
pub fn is_extra_finger(event: PointerEvent) -> Bool {
  event.touch and browser.event_of(event.handle)?.as<browser.PointerEvent>()?.is_primary == false
}

pub fn begin_drag(event: PointerEvent) {
  if event.button != 0 { return }

  // The same pointer can't be down twice, so if it's listed, its release was lost.
  end_drag(event.id)
  @drag = Drag { pointers: (@drag?.pointers else []) + [event.id], start: settled() }
}

pub fn is_dragging(pointer: Int) -> Bool { @drag is some(held) and held.pointers.has(pointer) }

pub fn end_drag(pointer: Int) {
  held = @drag else return
  sketching.drop_stroke(pointer)
  pointers = held.pointers.filter(other => other != pointer)
  make(() => {
    @drag = if pointers.is_empty() { none } else { Drag { ..held, pointers } }
  })
}

// These hear a release wherever it is, after the hill or the slider has.
task hear_releases {
  run while @drag is not none

  window.on_pointerup(event => end_drag(event.pointer_id))
  window.on_pointercancel(event => end_drag(event.pointer_id))

  // A release can go unreported, and the next move then mustn't reach the hill as part of a drag.
  window.on_pointermove(
    event => if event.buttons & 1 == 0 { end_drag(event.pointer_id) },
    capture: true,
  )

  // Nothing at all is reported once the player has left.
  await Window.wait_for(["blur", "pagehide", "visibilitychange"])
  for pointer in copy (@drag?.pointers else []) { end_drag(pointer) }
}

// A drag belongs to one question.
task forget_drag {
  restart on game.shows_hidden, game.farm

  @drag = none
}

pub fn undo() {
  if @drag is none { history.take_back() }
}
