// The first half of a double tap or click can scroll the page or close the help, and so bring
// something else under the second. Stet drops that half if it goes from one button or switch to
// another. This drops it in the other cases, for as long and as far as Stet does.
import browser

const longest_gap = 500ms
const furthest_apart = 30.0

// These act as soon as they're pressed, and don't wait for a click.
const worked_by_press = "#farm, [type='range'], select"

data Click { control: Element, event: Event }

var recent: Click? = none

pub view Guard() {
  // These hear each event before anything in the page does.
  task listen {
    window.on_pointerdown(event => drop_if_second_half(event), capture: true)
    window.on_mousedown(event => drop_if_second_half(event), capture: true)
    window.on_touchstart(event => drop_if_second_half(event), capture: true, passive: false)
    window.on_click(event => if not drop_if_second_half(event) { remember(event) }, capture: true)
    await sleep(forever)
  }
}

action remember(event: Event) {
  restart if running

  @recent = target_of(event, "button, label, dialog").map(control => Click { control, event })
  await sleep(longest_gap)
  @recent = none
}

// Returns whether the event was dropped.
fn drop_if_second_half(event: Event) -> ignorable Bool {
  first = @recent else return false

  // A click outside the help closes it too, and Stet doesn't count that as a first half.
  guarded = if first.control.matches("dialog") { "*" } else { worked_by_press }
  target = target_of(event, guarded) else return false
  if first.control.contains(target) { return false }
  ((first_x, first_y), (x, y)) = (place_of(first.event), place_of(event))
  if (x - first_x).hypot(y - first_y) > furthest_apart { return false }
  event.prevent_default()
  event.stop_propagation()
  true
}

fn target_of(event: Event, selector: Str) -> Element? {
  event.target?.as<Element>()?.closest(selector)
}

// The place is in the window, so it doesn't move as the page scrolls.
fn place_of(event: Event) -> (F64, F64) {
  if event.as<MouseEvent>() is some(mouse) { return (mouse.client_x, mouse.client_y) }
  finger = event.as<TouchEvent>()?.changed_touches.first() else panic("a touch has a finger")
  (finger.client_x, finger.client_y)
}
