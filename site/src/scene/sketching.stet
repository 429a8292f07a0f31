// The pointer's part in an answer.
import browser
import ../game
import ../moving
import ../rules/compass { Bearing }
import ../rules/ground { Spot }
import ../rules/score { Pick }
import ./arrows { Placement }
import ./frame { Point }
import ./stroke { Stroke }

// A stroke in progress, with what to put back if it's interrupted.
data Gesture { stroke: Stroke, old_arrow: Bearing?, old_placement: Placement }

var gesture: Gesture? = none

fn point_of(event: PointerEvent) -> Point {
  frame.from_screen(event.x, event.y, event.width, event.height).on_map(game.pan)
}

// A hidden turbine hears a press on it just before the hillside does.
var under_pointer: Pick? = none

pub fn touch(pick: Pick) { @under_pointer = pick }

pub fn press(event: PointerEvent) {
  touched = @under_pointer.take()
  if not game.is_answering or event.button != 0 { return }

  // Two fingers zoom the page, so whatever the first has done is put back.
  if moving.is_extra_finger(event) {
    cancel()
    return
  }

  // Any other pointer is ignored, but the same one can't be down twice, so its release was lost.
  if @gesture is some(gesture) and gesture.stroke.pointer != event.id { return }
  moving.begin_drag(event)
  stroke = Stroke { pointer: event.id, from: point_of(event), to: point_of(event), touched }
  @gesture = Gesture { stroke, old_arrow: game.round.arrow, old_placement: game.placement }
}

// A finger that lands anywhere before the first has drawn anything is the other half of a pinch.
// On a slider, it keeps the browser from zooming, so nothing else would end the stroke.
pub fn cancel_if_pinching(event: PointerEvent) {
  if @gesture?.stroke.is_drag == false and moving.is_extra_finger(event) { cancel() }
}

// A drag draws the arrow. Once that's locked, it slides the edge without turning it.
pub fn drag(event: PointerEvent) {
  if edit @gesture is some(held) and held.stroke.pointer == event.id {
    drawn = held.stroke.extend(point_of(event))

    // The arrow is drawn in whole units, and a change that can't be seen mustn't count as a move.
    head = Point { x: held.stroke.to.x.round(), y: held.stroke.to.y.round() }
    if game.phase == :picking {
      if held.stroke.is_drag { game.place_arrow(Placement { ..game.placement, head }) }
    } else if drawn is some(bearing) {
      game.place_arrow(Placement { head, length: held.stroke.length().round() })
      game.aim(bearing)
    }
  }
}

pub fn release(event: PointerEvent) {
  held = @gesture else return
  if held.stroke.pointer != event.id { return }
  @gesture = none
  if held.stroke.tapped(game.farm.hidden) is some(pick) { moving.choose(pick) }
}

pub fn cancel() {
  held = @gesture.take() else return
  game.place_arrow(held.old_placement)
  game.aim(held.old_arrow)
  moving.end_drag(held.stroke.pointer)
}

// Leaves the arrow where this pointer has brought it.
pub fn drop_stroke(pointer: Int) {
  if @gesture?.stroke.pointer == pointer { @gesture = none }
}

fn point_at(spot: Spot) -> Point { Point { x: F64(spot.x), y: F64(spot.y) } }

pub fn is_laid_on(spot: Spot) -> Bool { game.placement.head == point_at(spot) }

// Does for the keyboard what ending a drag on this spot does. With none, it goes back to the
// middle.
pub fn lay_on(spot: Spot?) {
  head = spot.map(it => point_at(it)) else game.middle.head
  moving.make(() => game.place_arrow(Placement { ..game.placement, head }))
}

// A second finger can zoom the page from off the hill too, where `press` doesn't hear it.
task cancel_at_zoom {
  run while @gesture is not none

  viewport = window.visual_viewport else return
  scale = viewport.scale
  while viewport.scale == scale { _ = await viewport.next_resize() }
  cancel()
}

// A stroke belongs to one step of an answer.
task forget_stroke {
  restart on game.phase, game.farm

  @gesture = none
}
