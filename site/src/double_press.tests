// The rest of a double tap or click works nothing that the first half has brought under it.
import test_tabs { BrowserTab, css, wait }
import ./playing {
  answer, lock, middle_of, open_phone, pick_and_reveal, picked, reach_question, reading, set_arrows,
  skip_gust, take_clues, tap_at, turning_count,
}

with test_tabs

fn double_tap_at_bottom(tab: BrowserTab, target: Str) {
  wait(1s)
  tab.scroll_by(css("h2"), 0.0, 2000.0)
  spot = middle_of(tab, target)
  tap_at(tab, spot)
  wait(100ms)
  tap_at(tab, spot)
}

test "a double tap on Watch again plays the gust, and leaves the arrow alone" {
  set_time_limit(120s)
  tab = open_phone(7, 390, 844)
  skip_gust(tab)
  set_arrows(tab, [252])
  double_tap_at_bottom(tab, "Watch again")
  expect turning_count(tab) == 0 and tab.is_visible("Pause")
  expect reading(tab) == "From the west, 252°"
  tab.click("Lock in the arrow")
  pick_and_reveal(tab, "B")
  expect tab.texts(css(".total")) == ["100 points"]
}

test "a double tap on the arrivals' switch leaves the pick alone" {
  set_time_limit(120s)
  tab = open_phone(7, 390, 664)
  skip_gust(tab)
  answer(tab, 252, "B")
  reach_question(tab)
  take_clues(tab, 1)
  lock(tab, 14)
  tab.click("Turbine C")
  double_tap_at_bottom(tab, css("[role='switch']"))
  expect picked(tab) == ["C"] and not tab.is_checked(css("[role='switch']"))
  tab.click("Reveal the front")
  expect tab.texts(css(".total")) == ["195 points"]
}

test "on a small phone, double taps neither pause the gust nor change the pick" {
  set_time_limit(120s)
  tab = open_phone(5, 375, 553)
  double_tap_at_bottom(tab, "Let the wind come")
  expect turning_count(tab) == 0 and tab.is_visible("Pause")
  wait(15s)
  take_clues(tab, 2)
  lock(tab, 252)
  tab.click("Turbine C")
  double_tap_at_bottom(tab, "Watch again")
  expect picked(tab) == ["C"]
}
