// The browser's slider moves as soon as a finger lands on it, and may go on moving once the page
// has begun to scroll. This one waits to see what the finger means.
import browser
import ./moving

// A finger that has gone further than this, and more across than up or down, isn't scrolling.
const wobble = 6.0

// `start` is the notch from before the press, and `waiting` one that hasn't been passed on yet.
data Grip { press: PointerEvent, start: Int, is_sliding: Bool, waiting: Int? = none }

// With `puts_back`, a drag that's interrupted, even by Escape, goes back to its start.
pub view Slider(notch: Int, on.slide: Int, puts_back: Bool = false, ...input) {
  var grip: Grip? = none

  // Only a new element makes the browser forget a drag that it has begun.
  var replacements = 0
  var needs_focus = false

  fn replace_element(after: PointerEvent) {
    @replacements += 1
    @needs_focus = not after.touch
  }

  fn press(event: PointerEvent) {
    if event.button != 0 { return }
    if moving.is_extra_finger(event) { return replace_element(event) }
    moving.begin_drag(event)
    @grip = Grip { press: event, start: notch, is_sliding: not event.touch }
  }

  fn slide_to(value: Int) {
    if edit @grip is some(held) and not held.is_sliding {
      held.waiting = value
    } else {
      on.slide(value)
    }
  }

  fn begin_sliding() {
    held = @grip else return
    @grip = Grip { ..held, is_sliding: true, waiting: none }
    if held.waiting is some(value) { on.slide(value) }
  }

  fn follow(event: PointerEvent) {
    from = @grip?.press else return
    (across, down) = (event.client_x - from.client_x, event.client_y - from.client_y)
    if event.id == from.id and across.abs() > max(down.abs(), wobble) { begin_sliding() }
  }

  fn release() {
    begin_sliding()
    @grip = none
  }

  fn interrupt() {
    held = @grip.take() else return
    if puts_back and moving.is_dragging(held.press.id) { on.slide(held.start) }
    moving.end_drag(held.press.id)
    replace_element(held.press)
  }

  // The drag can end with no word to this element, and then stays where it had got to.
  task let_go {
    run while @grip is some(held) and not moving.is_dragging(held.press.id)

    interrupt()
  }

  // A second finger, wherever it is, makes this a pinch.
  task hear_second_finger {
    run while @grip is some(held) and held.press.touch

    window.on_pointerdown(_ => interrupt(), capture: true)
    await sleep(forever)
  }

  task hear_escape {
    run while puts_back and @grip is not none

    await Window.wait_for_key("Escape")
    interrupt()
  }

  <input
    key={@replacements}
    type="range"
    value={notch}
    autofocus={@needs_focus}
    on.pointerdown={press(event)}
    on.pointermove={follow(event)}
    on.pointerup={release()}
    on.pointercancel={interrupt()}
    on.input={slide_to(value)}
    ...
  />
}
