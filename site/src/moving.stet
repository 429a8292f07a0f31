// What counts as one move, and Undo.
import browser
import ./game
import ./rules/moves { Attempt }
import ./rules/score { Pick }
import ./scene/arrows { Placement }
import ./scene/sketching

// The pointers that are on the hill or a slider, and the answer from before the first came down.
data Drag { pointers: List<Int>, start: Attempt<Placement> }

var drag: Drag? = none

// The answer without what a drag is doing to it, since that's no move until the drag ends.
fn settled() -> Attempt<Placement> {
  on_show = game.attempt(sketching.placement)
  if @drag is some(held) { on_show.with_arrow_of(held.start) } else { on_show }
}

// Makes a change to the answer, as one move.
pub fn make(change: fn()) {
  before = settled()
  change()
  game.note_move(before, settled())
}

pub fn choose(pick: Pick) { make(() => game.choose(pick)) }

// The browser calls a finger primary if no other was on the screen as it came down.
pub fn is_extra_finger(event: PointerEvent) -> Bool {
  event.touch and browser.event_of(event.handle)?.as<browser.PointerEvent>()?.is_primary == false
}

pub fn begin_drag(event: PointerEvent) {
  if event.button != 0 { return }

  // The same pointer can't be down twice, so if it's listed, its release was lost.
  end_drag(event.id)
  @drag = Drag { pointers: (@drag?.pointers else []) + [event.id], start: settled() }
}

pub fn is_dragging(pointer: Int) -> Bool { @drag is some(held) and held.pointers.has(pointer) }

pub fn end_drag(pointer: Int) {
  held = @drag else return
  pointers = held.pointers.filter(other => other != pointer)
  make(() => {
    @drag = if pointers.is_empty() { none } else { Drag { ..held, pointers } }
  })
}

// A slider that the lock disables may never report its release, which would stop Undo for good.
task forget_drag {
  restart on game.phase, game.farm

  @drag = none
}

pub fn undo() {
  if @drag is not none { return }
  if game.take_back(sketching.placement) is some(place) { sketching.put_back(place) }
}
