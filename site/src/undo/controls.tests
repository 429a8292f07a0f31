// When the Undo button and its shortcuts work, and how far back they go.
import test_tabs { css, role }
import ../playing {
  begin_drag_up, drag_on_hill, lock, locked_arrow, open_question, pick_and_reveal, picked,
  reach_question, reading, set_arrows, sketch,
}

with test_tabs

test "the button and both shortcuts take back one move each, down to no arrow" {
  tab = open_question(7, :meadow)
  expect tab.is_disabled("Undo")
  set_arrows(tab, [252])
  tab.click("Turn anticlockwise")
  tab.click("Turn anticlockwise")
  tab.click("Undo")
  expect reading(tab) == "From the west, 251°"
  tab.press("ctrl+z")
  tab.press("z")
  tab.press("ctrl+shift+z")
  expect reading(tab) == "From the west, 252°"
  tab.press("meta+z")
  if each(true, false) { tab.reload() }
  expect reading(tab) == "No arrow yet" and sketch(tab) == [] and tab.value("Wind from") == "-1"
  expect tab.is_disabled("Undo") and tab.is_disabled("Lock in the arrow")
}

test "a shortcut that's held down takes back one move" {
  tab = open_question(7, :meadow)
  set_arrows(tab, [252, 260])
  tab.key_down("ctrl")
  tab.key_down("z")
  tab.key_repeat("z")
  expect reading(tab) == "From the west, 252°"
}

test "the keys still work once Undo has disabled the control that has the focus" {
  set_time_limit(120s)
  tab = open_question(7, :meadow)
  drag_on_hill(tab, (200, 400), (600, 400))
  for _ in 0..2 { tab.click("Turn clockwise") }
  control = each("Undo", "Lock in the arrow", "Lay the edge on turbine")
  tab.focus(control)
  for expected in ["From the west, 271°", "From the west, 270°", "No arrow yet"] {
    tab.press(if control == "Undo" { "enter" } else { "ctrl+z" })
    expect reading(tab) == expected
  }

  expect tab.is_disabled("Undo") and tab.is_disabled("Lock in the arrow")
  tab.press("?")
  expect tab.count(role(:dialog)) == 1
}

test "on a phone, two quick taps take back two moves, and the page doesn't scroll" {
  set_time_limit(120s)
  tab = open_question(7, :meadow)
  tab.resize(each(390, 320), 800)
  set_arrows(tab, [252, 100, 200])
  tab.scroll_by(css("h2"), 0.0, 2000.0)
  (hill, undo) = (tab.bounding_box(css("#farm")), tab.bounding_box("Undo"))
  again = tab.bounding_box("Watch again")
  tab.tap("Undo")
  tab.tap("Undo")
  expect reading(tab) == "From the west, 252°"
  expect hill.y < 0.0 and tab.bounding_box(css("#farm")) == hill
  expect undo.y == again.y and not undo.overlaps(again)
  for part in [css("html"), "Undo", "Watch again"] { expect not tab.overflows_horizontally(part) }
}

test "Undo goes back to no pick, which is kept, and stops at the lock" {
  tab = open_question(7, :meadow)
  set_arrows(tab, [100])
  lock(tab, 252)
  expect tab.is_disabled("Undo")
  locked = sketch(tab)
  tab.press("b")
  tab.type("Lay the edge on turbine", "C")
  tab.click("Undo")
  expect sketch(tab) == locked and picked(tab) == ["B"]
  for _ in 0..3 { tab.press("ctrl+z") }
  if each(true, false) { tab.reload() }
  expect locked_arrow(tab) == 252 and picked(tab) == []
  expect tab.is_disabled("Undo") and tab.is_disabled("Reveal the front")
}

test "Undo does nothing in a replay, or on the next hillside" {
  tab = open_question(7, :meadow)
  lock(tab, 252)
  tab.click("Turbine A")
  pick_and_reveal(tab, "B")
  tab.press("ctrl+z")
  expect picked(tab) == ["B"] and tab.texts(css(".total")) == ["100 points"]
  reach_question(tab)
  tab.press("ctrl+z")
  expect reading(tab) == "No arrow yet" and tab.is_disabled("Undo")
}

test "the help lists Undo, which does nothing while it's open" {
  tab = open_question(7, :meadow)
  set_arrows(tab, [252, 260])
  tab.click("How to play")
  expect tab.has_text(css("dialog dl"), "Undo") and tab.texts(css("dialog kbd")).has("Z")
  tab.press("ctrl+z")
  tab.click("Back to the hill")
  expect tab.count(role(:dialog)) == 0 and reading(tab) == "From the west, 260°"
}

test "Undo waits for a drag and the help, and a reload keeps the arrow but not the moves" {
  tab = open_question(7, :meadow)
  set_arrows(tab, [252, 260])
  begin_drag_up(tab)
  tab.press("ctrl+z")
  expect reading(tab) == "From the south, 180°"
  tab.press("escape")
  tab.pointer_up()
  expect reading(tab) == "From the west, 260°"
  tab.press("?")
  tab.press("ctrl+z")
  tab.press("escape")
  expect reading(tab) == "From the west, 260°"
  tab.click("Undo")
  expect reading(tab) == "From the west, 252°"
  tab.reload()
  expect reading(tab) == "From the west, 252°" and tab.is_disabled("Undo")
}

test "Undo works when nothing can be saved" {
  tab = open_question(7, :meadow)
  tab.set_storage_full(true)
  set_arrows(tab, [252, 260])
  tab.click("Undo")
  tab.click("Lock in the arrow")
  tab.click("Turbine A")
  tab.click("Undo")
  expect locked_arrow(tab) == 252 and picked(tab) == []
}
