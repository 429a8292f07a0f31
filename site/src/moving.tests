import test_tabs { css, role, wait }
import ./playing {
  answer, clues_shown, lock, locked_arrow, open_question, pick_and_reveal, picked, reach_question,
  reading, set_arrows, sketch, take_clues,
}

with test_tabs

test "the button and both shortcuts take back one move each, down to no arrow" {
  tab = open_question(7, :meadow)
  expect tab.is_disabled("Undo")
  set_arrows(tab, [252])
  tab.click("Turn anticlockwise")
  tab.click("Turn anticlockwise")
  tab.click("Undo")
  expect reading(tab) == "From the west, 251°"
  tab.press("ctrl+z")
  tab.press("z")
  tab.press("ctrl+shift+z")
  expect reading(tab) == "From the west, 252°"
  tab.press("meta+z")
  if each(true, false) { tab.reload() }
  expect reading(tab) == "No arrow yet" and sketch(tab) == [] and tab.value("Wind from") == "-1"
  expect tab.is_disabled("Undo") and tab.is_disabled("Lock in the arrow")
}

test "each step of the slider by a key is a move, and the slider follows Undo" {
  tab = open_question(7, :meadow)
  set_arrows(tab, [358])
  for key in ["right", "right", "left", "left"] { tab.press_in("Wind from", key) }
  for bearing in ["358", "359", "358", "-1"] {
    tab.press("ctrl+z")
    expect tab.value("Wind from") == bearing
  }
}

test "laying the edge is a move, and the list follows Undo" {
  tab = open_question(7, :meadow)
  set_arrows(tab, [252])
  for name in ["3", "4", "None"] { tab.type("Lay the edge on turbine", name) }
  for name in ["4", "3", ""] {
    tab.press("ctrl+z")
    expect tab.value("Lay the edge on turbine") == name and tab.value("Wind from") == "252"
  }
}

test "the same pick again is no move, and a pick that comes back is kept and scored" {
  tab = open_question(7, :meadow)
  lock(tab, 252)
  for letter in ["B", "A", "A"] { tab.click("Turbine {letter}") }
  tab.click("Undo")
  expect picked(tab) == ["B"]
  if each(true, false) { tab.reload() }
  expect picked(tab) == ["B"]
  tab.click("Reveal the front")
  expect tab.texts(css(".total")) == ["100 points"]
}

test "Undo goes back to no pick, which is kept, and stops at the lock" {
  tab = open_question(7, :meadow)
  set_arrows(tab, [100])
  lock(tab, 252)
  expect tab.is_disabled("Undo")
  locked = sketch(tab)
  tab.press("b")
  tab.type("Lay the edge on turbine", "C")
  tab.click("Undo")
  expect sketch(tab) == locked and picked(tab) == ["B"]
  for _ in 0..3 { tab.press("ctrl+z") }
  if each(true, false) { tab.reload() }
  expect locked_arrow(tab) == 252 and picked(tab) == []
  expect tab.is_disabled("Undo") and tab.is_disabled("Reveal the front")
}

test "Undo does nothing in a replay, or on the next hillside" {
  tab = open_question(7, :meadow)
  lock(tab, 252)
  tab.click("Turbine A")
  pick_and_reveal(tab, "B")
  tab.press("ctrl+z")
  expect picked(tab) == ["B"] and tab.texts(css(".total")) == ["100 points"]
  reach_question(tab)
  tab.press("ctrl+z")
  expect reading(tab) == "No arrow yet" and tab.is_disabled("Undo")
}

test "Undo is free, and leaves a clue, its switch and a running clock alone" {
  tab = open_question(7, :iron)
  set_arrows(tab, [14, 100])
  take_clues(tab, 1)
  tab.click(css("[role='switch']"))
  tab.click("Watch again")
  wait(2s)
  time = tab.value("Time")
  tab.click("Undo")
  expect reading(tab) == "From the north, 14°" and clues_shown(tab) == ["Arrivals"]
  expect not tab.is_checked(css("[role='switch']"))
  expect tab.value("Time") == time and tab.is_visible("Pause")
  answer(tab, 14, "C")
  expect tab.texts(css(".progress li"))[1] == "95"
}

test "the help lists Undo, which does nothing while it's open" {
  tab = open_question(7, :meadow)
  set_arrows(tab, [252, 260])
  tab.click("How to play")
  expect tab.has_text(css("dialog dl"), "Undo") and tab.texts(css("dialog kbd")).has("Z")
  tab.press("ctrl+z")
  tab.click("Back to the hill")
  expect tab.count(role(:dialog)) == 0 and reading(tab) == "From the west, 260°"
}

test "a shortcut that's held down takes back one move" {
  tab = open_question(7, :meadow)
  set_arrows(tab, [252, 260])
  tab.key_down("ctrl")
  tab.key_down("z")
  tab.key_repeat("z")
  expect reading(tab) == "From the west, 252°"
}

test "Undo works when nothing can be saved" {
  tab = open_question(7, :meadow)
  tab.set_storage_full(true)
  set_arrows(tab, [252, 260])
  tab.click("Undo")
  tab.click("Lock in the arrow")
  tab.click("Turbine A")
  tab.click("Undo")
  expect locked_arrow(tab) == 252 and picked(tab) == []
}

test "on a phone, two quick taps take back two moves, and the page doesn't scroll" {
  set_time_limit(120s)
  tab = open_question(7, :meadow)
  tab.resize(each(390, 320), 800)
  set_arrows(tab, [252, 100, 200])
  tab.scroll_by(css("h2"), 0.0, 2000.0)
  (hill, undo) = (tab.bounding_box(css("#farm")), tab.bounding_box("Undo"))
  again = tab.bounding_box("Watch again")
  tab.tap("Undo")
  tab.tap("Undo")
  expect reading(tab) == "From the west, 252°"
  expect hill.y < 0.0 and tab.bounding_box(css("#farm")) == hill
  expect undo.y == again.y and not undo.overlaps(again)
  for part in [css("html"), "Undo", "Watch again"] { expect not tab.overflows_horizontally(part) }
}
