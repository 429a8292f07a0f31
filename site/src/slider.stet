// The browser's slider moves as soon as a finger lands on it, and may go on moving once the page
// has begun to scroll. This one waits to see what the finger means.
import ./dragging { Handle }

// A finger that has gone further than this, and more across than up or down, isn't scrolling.
const wobble = 6.0

pub view Slider(handle: Handle, notch: Int, on.slide: Int, ...input) {
  live grip = dragging.grip_on(handle)

  // The notch that's under a finger, until it lifts or sets off.
  var waiting: Int? = none

  // The browser follows this press until it's let go here, or the element is replaced.
  var followed: PointerEvent? = none
  var replacements = 0
  var needs_focus = false

  fn press(event: PointerEvent) {
    if event.button != 0 { return }
    @followed = event
    @waiting = none
    dragging.begin(handle, event)
  }

  fn slide_to(value: Int) {
    if @grip is some(grip) and grip.press.touch and not grip.has_set_off {
      @waiting = value
    } else {
      on.slide(value)
    }
  }

  fn begin_sliding() {
    dragging.set_off(handle)
    if @waiting.take() is some(value) { on.slide(value) }
  }

  fn follow(event: PointerEvent) {
    from = dragging.follow(handle, event)?.press else return
    (across, down) = (event.client_x - from.client_x, event.client_y - from.client_y)
    if across.abs() > max(down.abs(), wobble) { begin_sliding() }
  }

  fn release() {
    if @grip is not none { begin_sliding() }
    dragging.free(handle)
    @followed = none
  }

  // The browser has to stop following a press that got no grip, or has lost it.
  task replace_element {
    run while @followed is some(event) and @grip?.press.id != event.id

    @needs_focus = not event.touch
    @replacements += 1
    @followed = none
  }

  <input
    key={@replacements}
    type="range"
    value={notch}
    autofocus={@needs_focus}
    on.pointerdown={press(event)}
    on.pointermove={follow(event)}
    on.pointerup={release()}
    on.pointercancel={dragging.interrupt(handle)}
    on.input={slide_to(value)}
    ...
  />
}
