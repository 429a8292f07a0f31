// A drag on the hill or a slider: how it ends, and whether it stays. There are three ways.
//
// - It's let go, wherever that is, or the player leaves the page. It stays, as one move.
// - It's interrupted, by Escape, by a second finger or by the browser. It's put back, and is no
//   move. The clock is no part of the answer, so it stays where it is, and goes on past Escape.
// - The arrow is locked, or another hillside comes. It stays, and Undo can't take it back.
//
// What a drag does on its way is up to scene/sketching.stet and slider.stet.
import browser
import ./game
import ./history
import ./rules/moves { Attempt }
import ./scene/arrows { Placement }

pub type Handle = clock | arrow_slider | hill

// A pointer's hold on a handle. `before` is the answer as the pointer came down, and it has set off
// once it has gone too far to be a tap.
pub data Grip {
  press: PointerEvent,
  latest: PointerEvent,
  before: Attempt<Placement>,
  has_set_off: Bool = false,
}

// A mouse and a finger can each hold a handle. All that they do is one move, from `start` until the
// last pointer is up.
data Drag { start: Attempt<Placement>, pointers: List<Int>, grips: Map<Handle, Grip> }

var drag: Drag? = none

pub live is_under_way = @drag is not none

// The answer without what a drag is doing to it, since that's no move until the drag ends.
pub fn settled() -> Attempt<Placement> {
  if @drag is some(held) { game.attempt.with_arrow_of(held.start) } else { game.attempt }
}

pub fn grip_on(handle: Handle) -> Grip? { @drag?.grips.get(handle) }

// Returns whether this press has taken hold of the handle.
pub fn begin(handle: Handle, press: PointerEvent) -> ignorable Bool {
  raw = browser.event_of(press.handle)?.as<browser.PointerEvent>()
  if press.button != 0 or (raw is some(event) and is_extra_finger(event)) { return false }

  // The hill keeps its first pointer. The browser gives a slider to the latest.
  if handle == :hill and grip_on(:hill) is some(grip) and grip.press.id != press.id { return false }

  // The same pointer can't be down twice, so if it's listed, its release was lost.
  end(press.id)
  var held = @drag else Drag { start: game.attempt, pointers: [], grips: Map() }
  held.pointers.push(press.id)
  held.grips[handle] = Grip { press, latest: press, before: game.attempt }
  @drag = held
  true
}

// Notes where a pointer has moved to, and returns its grip if it's the one that holds the handle.
pub fn follow(handle: Handle, event: PointerEvent) -> Grip? {
  if edit @drag is some(held) and edit held.grips.get(handle) is some(grip) {
    if grip.press.id != event.id { return none }
    grip.latest = event
  }

  grip_on(handle)
}

pub fn set_off(handle: Handle) {
  if edit @drag is some(held) and edit held.grips.get(handle) is some(grip) {
    grip.has_set_off = true
  }
}

// Nothing works the handle any more, or can put it back. The drag still lasts until it's let go.
pub fn free(handle: Handle) {
  if edit @drag is some(held) { _ = held.grips.swap_remove(handle) }
}

// Ends this pointer's part, and leaves the answer as it is.
fn end(pointer: Int) {
  var held = @drag else return
  before = settled()
  held.pointers.retain(other => other != pointer)
  held.grips.retain((_, grip) => grip.press.id != pointer)
  @drag = if held.pointers.is_empty() { none } else { held }
  history.note(before, settled())
}

// Puts back what was done by this handle, and ends its pointer's part. A handle calls this itself
// when the browser cancels a touch on it, to scroll or for an incoming call.
pub fn interrupt(handle: Handle) {
  grip = grip_on(handle) else return
  if handle == :hill { game.place_arrow(grip.before.place) }
  if handle != :clock { game.aim(grip.before.arrow) }
  end(grip.press.id)
}

task listen {
  run while @is_under_way

  // These hear a release wherever it is, after the hill or the slider has.
  window.on_pointerup(event => end(event.pointer_id))
  window.on_pointercancel(event => end(event.pointer_id))

  // A release can go unreported, and the next move then mustn't reach the hill as part of a drag.
  window.on_pointermove(event => if event.buttons & 1 == 0 { end(event.pointer_id) }, capture: true)

  window.on_pointerdown(event => hear_second_press(event), capture: true)
  window.on_keydown(event => if event.key == "Escape" { hear_escape(event) }, capture: true)

  // Nothing at all is reported once the player has left.
  await Window.wait_for(["blur", "pagehide", "visibilitychange"])
  for pointer in copy (@drag?.pointers else []) { end(pointer) }
}

// On the arrow's slider, a plain Escape does nothing else, so it leaves the help open. On the hill
// it closes the help first.
fn hear_escape(event: KeyboardEvent) {
  is_plain = not (event.ctrl_key or event.alt_key or event.meta_key)
  if is_plain and grip_on(:arrow_slider) is not none {
    event.prevent_default()
    event.stop_immediate_propagation()
    interrupt(:arrow_slider)
  } else if not is_within(event, "dialog") {
    interrupt(:hill)
  }
}

fn hear_second_press(event: browser.PointerEvent) {
  for handle in Handle.all {
    if grip_on(handle) is some(grip) and makes_a_pinch(handle, grip, event) { interrupt(handle) }
  }
}

fn makes_a_pinch(handle: Handle, grip: Grip, second: browser.PointerEvent) -> Bool {
  // A slider takes one finger alone.
  if handle != :hill { return grip.press.touch }

  // The rest of a double tap has been dropped by now, and is no second finger.
  if not is_extra_finger(second) or second.default_prevented { return false }

  // Once the first has drawn, one that lands off the hill counts only if the page then zooms.
  is_within(second, if grip.has_set_off { "#farm" } else { ".game" })
}

task hear_zoom {
  run while grip_on(:hill) is not none

  viewport = window.visual_viewport else return
  scale = viewport.scale
  while viewport.scale == scale { _ = await viewport.next_resize() }
  interrupt(:hill)
}

// A drag belongs to one question.
task forget_drag {
  restart on game.shows_hidden, game.farm

  @drag = none
}

// The clock can be dragged on into a replay, but the arrow can't.
task free_arrow {
  restart on game.is_answering

  free(:hill)
  free(:arrow_slider)
}

// The browser calls a finger primary if no other was on the screen as it came down.
fn is_extra_finger(event: browser.PointerEvent) -> Bool {
  event.pointer_type == "touch" and not event.is_primary
}

fn is_within(event: Event, selector: Str) -> Bool {
  event.target?.as<Element>()?.closest(selector) is not none
}
