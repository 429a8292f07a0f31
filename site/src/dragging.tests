// How a drag on the hill or a slider ends, and whether it stays.
import test_tabs { css, role, wait }
import ./playing {
  begin_drag_up, clock_time, notch_of, open_phone, open_question, open_walk, picked, point_to,
  point_to_notch, reach_question, reading, set_arrows, sketch, slide_through, turning_count,
}

with test_tabs

test "a drag that's under way as the arrow is locked can't be taken back, though a pick can" {
  set_time_limit(120s)
  tab = open_question(7, :meadow)
  set_arrows(tab, [252])
  if each(true, false) { begin_drag_up(tab) } else { slide_through(tab, "Wind from", [90, 180]) }
  tab.press_in("Lock in the arrow", "enter")
  locked = sketch(tab)
  tab.press("b")
  tab.pointer_up()
  tab.press("ctrl+z")
  expect sketch(tab) == locked and picked(tab) == [] and tab.is_disabled("Undo")
}

test "a drag that's let go while the help is open is one move" {
  set_time_limit(120s)
  tab = open_question(7, :meadow)
  set_arrows(tab, [252])
  if each(true, false) { begin_drag_up(tab) } else { slide_through(tab, "Wind from", [90, 180]) }
  tab.press("?")
  tab.pointer_up()
  tab.press("escape")
  point_to(tab, 900, 300)
  expect reading(tab).starts_with("From the south, ")
  tab.press("ctrl+z")
  expect reading(tab) == "From the west, 252°"
}

test "a drag that Escape interrupts is put back, and the rest of it does nothing" {
  set_time_limit(120s)
  tab = open_question(7, :meadow)
  has_arrow = each(true, false)
  if has_arrow { set_arrows(tab, [252]) }
  before = (reading(tab), tab.value("Wind from"))
  slide_through(tab, "Wind from", [90, 180])
  tab.press("escape")
  point_to_notch(tab, "Wind from", 200)
  tab.pointer_up()
  expect (reading(tab), tab.value("Wind from")) == before and tab.is_enabled("Undo") == has_arrow

  // The slider still has the focus.
  tab.press("right")
  expect tab.value("Wind from") == if has_arrow { "253" } else { "0" }
  tab.reload()
  expect tab.value("Wind from") == if has_arrow { "253" } else { "0" }
}

type Touch = hill | slider | both | interrupted_slider

test "a finger's drag is one move, even with a second, and an interrupted one is none" {
  set_time_limit(120s)
  tab = open_phone(7, 390, 800)
  reach_question(tab)
  set_arrows(tab, [252])
  touch = each(Touch.all)
  if touch is :hill | :both {
    tab.finger_down(css("#farm"), 500.0, 600.0, finger: 2)
    tab.finger_move(css("#farm"), 500.0, 200.0, finger: 2)
  }

  if touch != :hill {
    (x, y) = notch_of(tab, "Wind from", 90)
    tab.finger_down("Wind from", x, y)
    tab.finger_move("Wind from", x + 60.0, y)
    expect reading(tab) != "From the west, 252°"
    if touch == :interrupted_slider { tab.cancel_touch() } else { tab.finger_up() }
  }

  if touch is :hill | :both {
    tab.press("ctrl+z")
    tab.finger_up(finger: 2)
  }

  expect (reading(tab) == "From the west, 252°") == (touch == :interrupted_slider)
  tab.finger_down(css("#farm"), 300.0, 300.0)
  tab.finger_move(css("#farm"), 100.0, 300.0)
  tab.cancel_touch()
  if touch != :interrupted_slider { tab.tap("Undo") }
  expect reading(tab) == "From the west, 252°"
  tab.tap("Undo")
  expect reading(tab) == "No arrow yet"
}

test "a drag of the clock goes on past the end of the gust, and past Escape" {
  set_time_limit(120s)
  tab = open_walk(7)
  tab.click("Let the wind come")
  slide_through(tab, "Time", [10, 44])
  expect clock_time(tab) == "4.4 s" and tab.is_visible("Draw the wind")
  point_to_notch(tab, "Time", 20)
  tab.press("escape")
  expect clock_time(tab) == "2.0 s"
  point_to_notch(tab, "Time", 10)
  tab.pointer_up()
  expect clock_time(tab) == "1.0 s" and turning_count(tab) == 2 and tab.is_disabled("Undo")
}

test "a finger's tap on a slider counts as it lifts, and an interrupted clock stays" {
  set_time_limit(120s)
  tab = open_phone(7, 390, 800)
  reach_question(tab)
  set_arrows(tab, [252])
  (x, y) = notch_of(tab, "Wind from", 90)
  tab.finger_down("Wind from", x, y)
  wait(250ms)
  expect reading(tab) == "From the west, 252°"
  tab.finger_up()
  expect reading(tab) == "From the east, 90°"
  tab.tap("Undo")
  expect reading(tab) == "From the west, 252°"

  (from, to) = (notch_of(tab, "Time", 40), notch_of(tab, "Time", 20))
  tab.finger_down("Time", from.0, from.1)
  tab.finger_move("Time", to.0, to.1)
  tab.cancel_touch()
  expect clock_time(tab) == "2.0 s" and reading(tab) == "From the west, 252°"
  tab.press("ctrl+z")
  expect reading(tab) == "No arrow yet"
}

test "over the help, Escape puts back the arrow's slider, but on the hill it only closes the help" {
  set_time_limit(120s)
  tab = open_question(7, :meadow)
  set_arrows(tab, [252])
  is_on_hill = each(true, false)
  if is_on_hill { begin_drag_up(tab) } else { slide_through(tab, "Wind from", [90, 180]) }
  tab.press("?")
  tab.press("escape")
  expect (tab.count(role(:dialog)) == 0) == is_on_hill
  expect reading(tab).starts_with("From the south, ") == is_on_hill
  tab.press("escape")
  expect tab.count(role(:dialog)) == 0 and reading(tab) == "From the west, 252°"
}

test "a mouse and a finger at once make one move, and each puts back only its own part" {
  set_time_limit(120s)
  tab = open_phone(7, 1280, 800)
  reach_question(tab)
  set_arrows(tab, [252])
  begin_drag_up(tab)
  (x, y) = notch_of(tab, "Wind from", 20)
  tab.finger_down("Wind from", x, y)
  tab.finger_move("Wind from", x + 40.0, y)
  expect reading(tab).starts_with("From the east, ")
  is_interrupted = each(true, false)
  if is_interrupted { tab.cancel_touch() } else { tab.finger_up() }
  tab.press("ctrl+z")
  tab.pointer_up()
  expect reading(tab)
    .starts_with(if is_interrupted { "From the south, " } else { "From the east, " })
  tab.press("ctrl+z")
  expect reading(tab) == "From the west, 252°"
}
