// The rest of a double tap or click works nothing that the first half has brought under it.
import test_tabs { BoundingBox, BrowserTab, css, role, wait }
import ./playing {
  answer, lock, middle_of, open_phone, open_question, pick_and_reveal, picked, reach_question,
  reading, set_arrows, skip_gust, take_clues, tap_at, turning_count,
}

with test_tabs

fn double_tap_at_bottom(tab: BrowserTab, target: Str) {
  wait(1s)
  tab.scroll_by(css("h2"), 0.0, 2000.0)
  spot = middle_of(tab.bounding_box(target))
  tap_at(tab, spot)
  wait(100ms)
  tap_at(tab, spot)
}

test "a double tap on Watch again plays the gust, and leaves the arrow alone" {
  set_time_limit(120s)
  tab = open_phone(7, 390, 844)
  skip_gust(tab)
  set_arrows(tab, [252])
  double_tap_at_bottom(tab, "Watch again")
  expect turning_count(tab) == 0 and tab.is_visible("Pause")
  expect reading(tab) == "From the west, 252°"
  tab.click("Lock in the arrow")
  pick_and_reveal(tab, "B")
  expect tab.texts(css(".total")) == ["100 points"]
}

test "a double tap on the arrivals' switch leaves the pick alone" {
  set_time_limit(120s)
  tab = open_phone(7, 390, 664)
  skip_gust(tab)
  answer(tab, 252, "B")
  reach_question(tab)
  take_clues(tab, 1)
  lock(tab, 14)
  tab.click("Turbine C")
  double_tap_at_bottom(tab, css("[role='switch']"))
  expect picked(tab) == ["C"] and not tab.is_checked(css("[role='switch']"))
  tab.click("Reveal the front")
  expect tab.texts(css(".total")) == ["195 points"]
}

test "on a small phone, double taps neither pause the gust nor change the pick" {
  set_time_limit(120s)
  tab = open_phone(5, 375, 553)
  double_tap_at_bottom(tab, "Let the wind come")
  expect turning_count(tab) == 0 and tab.is_visible("Pause")
  wait(15s)
  take_clues(tab, 2)
  lock(tab, 252)
  tab.click("Turbine C")
  double_tap_at_bottom(tab, "Watch again")
  expect picked(tab) == ["C"]
}

fn all_on_show(tab: BrowserTab) -> List<Text> { [tab.screen()] + tab.texts(css("select:focus")) }

test "a double click that closes the help works nothing behind it" {
  set_time_limit(120s)
  tab = open_question(7, :meadow)
  set_arrows(tab, [252])
  behind = each("Time", "Wind from", "Lay the edge on turbine", "Turn clockwise")
  (shown, box) = (all_on_show(tab), tab.bounding_box(behind))
  tab.press("?")
  var (x, y) = middle_of(box)
  if behind == "Time" {
    tab.scroll_by(role(:dialog), 0.0, 2000.0)
    (x, y) = middle_of(tab.bounding_box("Back to the hill"))
  }

  expect box.overlaps(BoundingBox { x, y, width: 1.0, height: 1.0 })
  dialog = tab.bounding_box(role(:dialog))
  tab.point_at(role(:dialog), x - dialog.x, y - dialog.y)
  for _ in 0..2 {
    tab.pointer_down()
    tab.pointer_up()
  }

  expect all_on_show(tab) == shown
}

test "a quick tap somewhere else counts, and so does a later one on the same spot" {
  set_time_limit(120s)
  tab = open_phone(7, 390, 844)
  skip_gust(tab)
  set_arrows(tab, [252])
  tab.scroll_by(css("h2"), 0.0, 2000.0)
  spot = middle_of(tab.bounding_box("Watch again"))
  tap_at(tab, spot)
  if each(true, false) {
    tap_at(tab, (spot.0 + 100.0, spot.1))
  } else {
    wait(600ms)
    tap_at(tab, spot)
  }

  expect reading(tab) != "From the west, 252°"
}

test "two quick taps on a turning button count as two" {
  set_time_limit(120s)
  tab = open_phone(7, 390, 844)
  skip_gust(tab)
  set_arrows(tab, [252])
  double_tap_at_bottom(tab, "Turn clockwise")
  expect reading(tab) == "From the west, 254°"
}
