// What counts as one move, and what Undo brings back of it. How a drag ends is in dragging.tests.
import test_tabs { css, wait }
import ../playing {
  answer, begin_drag_up, clues_shown, drag_on_hill, lock, open_question, picked, reach_question,
  reading, set_arrows, sketch, slide_through, take_clues,
}

with test_tabs

test "each step of the slider by a key is a move, and the slider follows Undo" {
  tab = open_question(7, :meadow)
  set_arrows(tab, [358])
  for key in ["right", "right", "left", "left"] { tab.press_in("Wind from", key) }
  for bearing in ["358", "359", "358", "-1"] {
    tab.press("ctrl+z")
    expect tab.value("Wind from") == bearing
  }
}

test "laying the edge is a move, and the list follows Undo" {
  tab = open_question(7, :meadow)
  set_arrows(tab, [252])
  for name in ["3", "4", "None"] { tab.type("Lay the edge on turbine", name) }
  for name in ["4", "3", ""] {
    tab.press("ctrl+z")
    expect tab.value("Lay the edge on turbine") == name and tab.value("Wind from") == "252"
  }
}

test "the same pick again is no move, and a pick that comes back is kept and scored" {
  tab = open_question(7, :meadow)
  lock(tab, 252)
  for letter in ["B", "A", "A"] { tab.click("Turbine {letter}") }
  tab.click("Undo")
  expect picked(tab) == ["B"]
  if each(true, false) { tab.reload() }
  expect picked(tab) == ["B"]
  tab.click("Reveal the front")
  expect tab.texts(css(".total")) == ["100 points"]
}

test "Undo takes back a slip across the hill, and the arrow that comes back is scored" {
  tab = open_question(7, :meadow)
  expect tab.is_disabled("Undo")
  set_arrows(tab, [252])
  begin_drag_up(tab)
  tab.pointer_up()
  expect reading(tab) == "From the south, 180°"
  tab.click("Undo")
  expect reading(tab) == "From the west, 252°"
  tab.click("Lock in the arrow")
  tab.click("Turbine B")
  tab.click("Reveal the front")
  expect tab.texts(css(".total")) == ["100 points"]
}

test "an arrow comes back with its bearing, length and place" {
  tab = open_question(7, :meadow)
  drag_on_hill(tab, (200, 400), (600, 400))
  tab.type("Lay the edge on turbine", "3")
  drag_on_hill(tab, (700, 100), (700, 250))
  expect sketch(tab) == ["translate(700 250) rotate(0)", "translate(0 -150)"]
  tab.press("ctrl+z")
  expect sketch(tab) == ["translate(468 633) rotate(270)", "translate(0 -400)"]
  expect tab.value("Lay the edge on turbine") == "3"
  tab.press("meta+z")
  expect sketch(tab) == ["translate(600 400) rotate(270)", "translate(0 -400)"]
}

test "a drag of the arrow's slider is one move, and a drag of the clock is none" {
  tab = open_question(7, :meadow)
  set_arrows(tab, [240])
  answer(tab, 252, "B")
  reach_question(tab)
  expect tab.is_disabled("Undo")
  set_arrows(tab, [14])
  slide_through(tab, "Wind from", [14, 40, 90, 120])
  tab.press("ctrl+z")
  tab.pointer_up()
  slid = reading(tab)
  expect slid.starts_with("From the south-east")
  slide_through(tab, "Time", [30, 20])
  tab.press("ctrl+z")
  tab.pointer_up()
  expect reading(tab) == slid
  tab.click("Undo")
  expect reading(tab) == "From the north, 14°" and tab.texts(css(".clock")) == ["2.0 s"]
  tab.click("Undo")
  expect reading(tab) == "No arrow yet"
}

test "a tap on the hill, or the same drag again, is no move" {
  tab = open_question(7, :meadow)
  for _ in 0..2 { drag_on_hill(tab, (200, 400), (600, 400)) }
  drag_on_hill(tab, (300, 300), (310, 300))
  tab.click("Undo")
  expect reading(tab) == "No arrow yet" and tab.is_disabled("Undo")
}

test "a slide that leaves the edge where it's drawn is no move" {
  tab = open_question(7, :meadow)
  drag_on_hill(tab, (500, 100), (500, 300))
  tab.click("Lock in the arrow")
  drag_on_hill(tab, (500, 100), (500, 300))
  expect sketch(tab)[0] == "translate(500 300) rotate(0)" and tab.is_disabled("Undo")
}

test "after the lock, a tap on a turbine, a slide of the edge and a pick during it are a move each" {
  set_time_limit(120s)
  tab = open_question(7, :meadow)
  lock(tab, 252)
  locked = sketch(tab)
  drag_on_hill(tab, (912, 650), (912, 650))
  begin_drag_up(tab)
  tab.press("c")
  is_interrupted = each(true, false)
  if is_interrupted { tab.press("escape") }
  tab.pointer_up()
  if not is_interrupted { tab.click("Undo") }
  expect sketch(tab) == locked and picked(tab) == ["C"]
  tab.click("Undo")
  expect sketch(tab) == locked and picked(tab) == ["B"]
  tab.click("Undo")
  expect picked(tab) == [] and tab.is_disabled("Undo")
}

test "Undo is free, and leaves a clue, its switch and a running clock alone" {
  tab = open_question(7, :iron)
  set_arrows(tab, [14, 100])
  take_clues(tab, 1)
  tab.click(css("[role='switch']"))
  tab.click("Watch again")
  wait(2s)
  time = tab.value("Time")
  tab.click("Undo")
  expect reading(tab) == "From the north, 14°" and clues_shown(tab) == ["Arrivals"]
  expect not tab.is_checked(css("[role='switch']"))
  expect tab.value("Time") == time and tab.is_visible("Pause")
  answer(tab, 14, "C")
  expect tab.texts(css(".progress li"))[1] == "95"
}
