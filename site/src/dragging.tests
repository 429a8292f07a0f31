// How a drag on the hill or a slider ends, and whether it stays.
import test_tabs { css }
import ./playing {
  begin_drag_up, notch_of, open_phone, open_question, picked, point_to, reach_question, reading,
  set_arrows, sketch, slide_through,
}

with test_tabs

test "a drag that's under way as the arrow is locked can't be taken back, though a pick can" {
  set_time_limit(120s)
  tab = open_question(7, :meadow)
  set_arrows(tab, [252])
  if each(true, false) { begin_drag_up(tab) } else { slide_through(tab, "Wind from", [90, 180]) }
  tab.press_in("Lock in the arrow", "enter")
  locked = sketch(tab)
  tab.press("b")
  tab.pointer_up()
  tab.press("ctrl+z")
  expect sketch(tab) == locked and picked(tab) == [] and tab.is_disabled("Undo")
}

test "a drag that's let go while the help is open is one move" {
  set_time_limit(120s)
  tab = open_question(7, :meadow)
  set_arrows(tab, [252])
  if each(true, false) { begin_drag_up(tab) } else { slide_through(tab, "Wind from", [90, 180]) }
  tab.press("?")
  tab.pointer_up()
  tab.press("escape")
  point_to(tab, 900, 300)
  expect reading(tab).starts_with("From the south, ")
  tab.press("ctrl+z")
  expect reading(tab) == "From the west, 252°"
}

test "a drag that Escape interrupts is put back, and the rest of it does nothing" {
  set_time_limit(120s)
  tab = open_question(7, :meadow)
  has_arrow = each(true, false)
  if has_arrow { set_arrows(tab, [252]) }
  before = (reading(tab), tab.value("Wind from"))
  slide_through(tab, "Wind from", [90, 180])
  tab.press("escape")
  (x, y) = notch_of(tab, "Wind from", 200)
  tab.point_at("Wind from", x, y)
  tab.pointer_up()
  expect (reading(tab), tab.value("Wind from")) == before and tab.is_enabled("Undo") == has_arrow

  // The slider still has the focus.
  tab.press("right")
  expect tab.value("Wind from") == if has_arrow { "253" } else { "0" }
  tab.reload()
  expect tab.value("Wind from") == if has_arrow { "253" } else { "0" }
}

type Touch = hill | slider | both | interrupted_slider

test "a finger's drag is one move, even with a second, and an interrupted one is none" {
  set_time_limit(120s)
  tab = open_phone(7, 390, 800)
  reach_question(tab)
  set_arrows(tab, [252])
  touch = each(Touch.all)
  if touch is :hill | :both {
    tab.finger_down(css("#farm"), 500.0, 600.0, finger: 2)
    tab.finger_move(css("#farm"), 500.0, 200.0, finger: 2)
  }

  if touch != :hill {
    (x, y) = notch_of(tab, "Wind from", 90)
    tab.finger_down("Wind from", x, y)
    tab.finger_move("Wind from", x + 60.0, y)
    expect reading(tab) != "From the west, 252°"
    if touch == :interrupted_slider { tab.cancel_touch() } else { tab.finger_up() }
  }

  if touch is :hill | :both {
    tab.press("ctrl+z")
    tab.finger_up(finger: 2)
  }

  expect (reading(tab) == "From the west, 252°") == (touch == :interrupted_slider)
  tab.finger_down(css("#farm"), 300.0, 300.0)
  tab.finger_move(css("#farm"), 100.0, 300.0)
  tab.cancel_touch()
  if touch != :interrupted_slider { tab.tap("Undo") }
  expect reading(tab) == "From the west, 252°"
  tab.tap("Undo")
  expect reading(tab) == "No arrow yet"
}
