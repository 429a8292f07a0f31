// To Undo, a whole drag is one move.
import test_tabs { BrowserTab, css, role }
import ./playing {
  answer, begin_drag, drag_on_hill, lock, open_phone, open_question, picked, point_to,
  reach_question, reading, set_arrows, sketch,
}

with test_tabs

fn begin_drag_up(tab: BrowserTab) {
  begin_drag(tab, (500, 600), (600, 400))
  point_to(tab, 500, 200)
}

// The thumb's middle stays about 8 pixels from each end of the track.
fn notch_of(tab: BrowserTab, slider: Str, value: Int) -> (F64, F64) {
  [least, most] = ["min", "max"].filter_map(end => tab.attribute(slider, end)?.to_float())
    else panic("{slider} has no ends")
  box = tab.bounding_box(slider)
  (8.0 + (box.width - 16.0) * (F64(value) - least) / (most - least), box.height / 2.0)
}

// This leaves the pointer down.
fn slide_through(tab: BrowserTab, slider: Str, values: [Int]) {
  for i, value in values {
    (x, y) = notch_of(tab, slider, value)
    tab.point_at(slider, x, y)
    if i == 0 { tab.pointer_down() }
  }
}

test "Undo takes back a slip across the hill, and the arrow that comes back is scored" {
  tab = open_question(7, :meadow)
  expect tab.is_disabled("Undo")
  set_arrows(tab, [252])
  begin_drag_up(tab)
  tab.pointer_up()
  expect reading(tab) == "From the south, 180°"
  tab.click("Undo")
  expect reading(tab) == "From the west, 252°"
  tab.click("Lock in the arrow")
  tab.click("Turbine B")
  tab.click("Reveal the front")
  expect tab.texts(css(".total")) == ["100 points"]
}

test "the keys still work once Undo has disabled the control that has the focus" {
  set_time_limit(120s)
  tab = open_question(7, :meadow)
  drag_on_hill(tab, (200, 400), (600, 400))
  for _ in 0..2 { tab.click("Turn clockwise") }
  control = each("Undo", "Lock in the arrow", "Lay the edge on turbine")
  tab.focus(control)
  for expected in ["From the west, 271°", "From the west, 270°", "No arrow yet"] {
    tab.press(if control == "Undo" { "enter" } else { "ctrl+z" })
    expect reading(tab) == expected
  }

  expect tab.is_disabled("Undo") and tab.is_disabled("Lock in the arrow")
  tab.press("?")
  expect tab.count(role(:dialog)) == 1
}

test "an arrow comes back with its bearing, length and place" {
  tab = open_question(7, :meadow)
  drag_on_hill(tab, (200, 400), (600, 400))
  tab.type("Lay the edge on turbine", "3")
  drag_on_hill(tab, (700, 100), (700, 250))
  expect sketch(tab) == ["translate(700 250) rotate(0)", "translate(0 -150)"]
  tab.press("ctrl+z")
  expect sketch(tab) == ["translate(468 633) rotate(270)", "translate(0 -400)"]
  expect tab.value("Lay the edge on turbine") == "3"
  tab.press("meta+z")
  expect sketch(tab) == ["translate(600 400) rotate(270)", "translate(0 -400)"]
}

test "a drag of the arrow's slider is one move, and a drag of the clock is none" {
  tab = open_question(7, :meadow)
  set_arrows(tab, [240])
  answer(tab, 252, "B")
  reach_question(tab)
  expect tab.is_disabled("Undo")
  set_arrows(tab, [14])
  slide_through(tab, "Wind from", [14, 40, 90, 120])
  tab.press("ctrl+z")
  tab.pointer_up()
  slid = reading(tab)
  expect slid.starts_with("From the south-east")
  slide_through(tab, "Time", [30, 20])
  tab.press("ctrl+z")
  tab.pointer_up()
  expect reading(tab) == slid
  tab.click("Undo")
  expect reading(tab) == "From the north, 14°" and tab.texts(css(".clock")) == ["2.0 s"]
  tab.click("Undo")
  expect reading(tab) == "No arrow yet"
}

test "Undo waits for a drag and the help, and a reload keeps the arrow but not the moves" {
  tab = open_question(7, :meadow)
  set_arrows(tab, [252, 260])
  begin_drag_up(tab)
  tab.press("ctrl+z")
  expect reading(tab) == "From the south, 180°"
  tab.press("escape")
  tab.pointer_up()
  expect reading(tab) == "From the west, 260°"
  tab.press("?")
  tab.press("ctrl+z")
  tab.press("escape")
  expect reading(tab) == "From the west, 260°"
  tab.click("Undo")
  expect reading(tab) == "From the west, 252°"
  tab.reload()
  expect reading(tab) == "From the west, 252°" and tab.is_disabled("Undo")
}

test "a tap on the hill, or the same drag again, is no move" {
  tab = open_question(7, :meadow)
  for _ in 0..2 { drag_on_hill(tab, (200, 400), (600, 400)) }
  drag_on_hill(tab, (300, 300), (310, 300))
  tab.click("Undo")
  expect reading(tab) == "No arrow yet" and tab.is_disabled("Undo")
}

test "a slide that leaves the edge where it's drawn is no move" {
  tab = open_question(7, :meadow)
  drag_on_hill(tab, (500, 100), (500, 300))
  tab.click("Lock in the arrow")
  drag_on_hill(tab, (500, 100), (500, 300))
  expect sketch(tab)[0] == "translate(500 300) rotate(0)" and tab.is_disabled("Undo")
}

test "after the lock, a tap on a turbine, a slide of the edge and a pick during it are a move each" {
  set_time_limit(120s)
  tab = open_question(7, :meadow)
  lock(tab, 252)
  locked = sketch(tab)
  drag_on_hill(tab, (912, 650), (912, 650))
  begin_drag_up(tab)
  tab.press("c")
  is_interrupted = each(true, false)
  if is_interrupted { tab.press("escape") }
  tab.pointer_up()
  if not is_interrupted { tab.click("Undo") }
  expect sketch(tab) == locked and picked(tab) == ["C"]
  tab.click("Undo")
  expect sketch(tab) == locked and picked(tab) == ["B"]
  tab.click("Undo")
  expect picked(tab) == [] and tab.is_disabled("Undo")
}

test "a drag that's under way as the arrow is locked can't be taken back, though a pick can" {
  set_time_limit(120s)
  tab = open_question(7, :meadow)
  set_arrows(tab, [252])
  if each(true, false) { begin_drag_up(tab) } else { slide_through(tab, "Wind from", [90, 180]) }
  tab.press_in("Lock in the arrow", "enter")
  locked = sketch(tab)
  tab.press("b")
  tab.pointer_up()
  tab.press("ctrl+z")
  expect sketch(tab) == locked and picked(tab) == [] and tab.is_disabled("Undo")
}

test "a drag that's let go while the help is open is one move" {
  set_time_limit(120s)
  tab = open_question(7, :meadow)
  set_arrows(tab, [252])
  if each(true, false) { begin_drag_up(tab) } else { slide_through(tab, "Wind from", [90, 180]) }
  tab.press("?")
  tab.pointer_up()
  tab.press("escape")
  point_to(tab, 900, 300)
  expect reading(tab).starts_with("From the south, ")
  tab.press("ctrl+z")
  expect reading(tab) == "From the west, 252°"
}

test "a drag that Escape interrupts is put back, and the rest of it does nothing" {
  set_time_limit(120s)
  tab = open_question(7, :meadow)
  has_arrow = each(true, false)
  if has_arrow { set_arrows(tab, [252]) }
  before = (reading(tab), tab.value("Wind from"))
  slide_through(tab, "Wind from", [90, 180])
  tab.press("escape")
  (x, y) = notch_of(tab, "Wind from", 200)
  tab.point_at("Wind from", x, y)
  tab.pointer_up()
  expect (reading(tab), tab.value("Wind from")) == before and tab.is_enabled("Undo") == has_arrow

  // The slider still has the focus.
  tab.press("right")
  expect tab.value("Wind from") == if has_arrow { "253" } else { "0" }
  tab.reload()
  expect tab.value("Wind from") == if has_arrow { "253" } else { "0" }
}

type Touch = hill | slider | both | interrupted_slider

test "a finger's drag is one move, even with a second, and an interrupted one is none" {
  set_time_limit(120s)
  tab = open_phone(7, 390, 800)
  reach_question(tab)
  set_arrows(tab, [252])
  touch = each(Touch.all)
  if touch is :hill | :both {
    tab.finger_down(css("#farm"), 500.0, 600.0, finger: 2)
    tab.finger_move(css("#farm"), 500.0, 200.0, finger: 2)
  }

  if touch != :hill {
    (x, y) = notch_of(tab, "Wind from", 90)
    tab.finger_down("Wind from", x, y)
    tab.finger_move("Wind from", x + 60.0, y)
    expect reading(tab) != "From the west, 252°"
    if touch == :interrupted_slider { tab.cancel_touch() } else { tab.finger_up() }
  }

  if touch is :hill | :both {
    tab.press("ctrl+z")
    tab.finger_up(finger: 2)
  }

  expect (reading(tab) == "From the west, 252°") == (touch == :interrupted_slider)
  tab.finger_down(css("#farm"), 300.0, 300.0)
  tab.finger_move(css("#farm"), 100.0, 300.0)
  tab.cancel_touch()
  if touch != :interrupted_slider { tab.tap("Undo") }
  expect reading(tab) == "From the west, 252°"
  tab.tap("Undo")
  expect reading(tab) == "No arrow yet"
}
