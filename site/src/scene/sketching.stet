// What the pointer does on the hill: a drag draws or slides the arrow, and a tap picks.
import ../dragging { Grip }
import ../game
import ../moving
import ../rules/ground { Spot }
import ../rules/score { Pick }
import ./arrows { Placement }
import ./frame { Point }
import ./stroke { Stroke }

fn point_of(event: PointerEvent) -> Point {
  frame.from_screen(event.x, event.y, event.width, event.height).on_map(game.pan)
}

fn stroke_of(grip: Grip) -> Stroke {
  Stroke { from: point_of(grip.press), to: point_of(grip.latest) }
}

// A hidden turbine hears a press on it just before the hillside does.
var under_pointer: Pick? = none

// The hidden turbine that the latest stroke began on.
var touched: Pick? = none

pub fn touch(pick: Pick) { @under_pointer = pick }

pub fn press(event: PointerEvent) {
  pick = @under_pointer.take()
  if game.is_answering and dragging.begin(:hill, event) { @touched = pick }
}

// A drag draws the arrow. Once that's locked, it slides the edge without turning it.
pub fn drag(event: PointerEvent) {
  grip = dragging.follow(:hill, event) else return
  stroke = stroke_of(grip)
  drawn = stroke.bearing()
  if drawn is not none { dragging.set_off(:hill) }

  // The arrow is drawn in whole units, and a change that can't be seen mustn't count as a move.
  head = Point { x: stroke.to.x.round(), y: stroke.to.y.round() }
  if game.phase == :picking {
    if grip.has_set_off or drawn is not none {
      game.place_arrow(Placement { ..game.placement, head })
    }
  } else if drawn is some(bearing) {
    game.place_arrow(Placement { head, length: stroke.length().round() })
    game.aim(bearing)
  }
}

pub fn release(event: PointerEvent) {
  grip = dragging.grip_on(:hill) else return
  if grip.press.id != event.id or grip.has_set_off { return }
  tapped = if @touched is none { stroke_of(grip).nearest(game.farm.hidden) } else { @touched }
  if tapped is some(pick) { moving.choose(pick) }
}

fn point_at(spot: Spot) -> Point { Point { x: F64(spot.x), y: F64(spot.y) } }

pub fn is_laid_on(spot: Spot) -> Bool { game.placement.head == point_at(spot) }

// Does for the keyboard what ending a drag on this spot does. With none, it goes back to the
// middle.
pub fn lay_on(spot: Spot?) {
  head = spot.map(it => point_at(it)) else game.middle.head
  moving.make(() => game.place_arrow(Placement { ..game.placement, head }))
}
