import test_tabs { BrowserTab, css, wait }
import ../playing {
  answer, clue_text, clues_shown, lock, middle_of, offer, open_question, open_walk, pick_and_reveal,
  reach_question, take_clues,
}

with test_tabs

fn column(tab: BrowserTab, place: Int) -> Text {
  tab.texts(css(".arrivals tbody tr > :nth-child({place})")).join(", ")
}

fn announced(tab: BrowserTab) -> Text { tab.texts(css(".announcement[role='status']")).join("") }

test "a clue is offered only between the end of the gust and the lock" {
  tab = open_walk(7)
  expect offer(tab) is none
  tab.click("Let the wind come")
  wait(5700ms)
  expect tab.is_visible("8 of 8 turning") and offer(tab) is none
  wait(1s)
  expect offer(tab) == "The string, 10 points"
  tab.click("Watch again")
  expect offer(tab) == "The string, 10 points"
  lock(tab, 252)
  expect offer(tab) is none
  pick_and_reveal(tab, "B")
  expect offer(tab) is none and tab.texts(css(".verdict dd")) == ["70 / 70", "30 / 30"]
}

test "the three clues come in order, draw no arrow, and cost 30" {
  tab = open_question(7, :spur)
  expect offer(tab) == "Arrivals, 5 points" and clues_shown(tab) == []
  take_clues(tab, 1)
  expect clues_shown(tab) == ["Arrivals"] and offer(tab) == "The string, 10 points"
  expect column(tab, 4) == "−1.2 s, −1.0 s, 0.6 s, 1.0 s, 1.5 s, 2.7 s"
  expect not tab.screen().contains("witness")

  take_clues(tab, 1)
  expect clues_shown(tab) == ["The string", "Arrivals"] and offer(tab) == "The knot, 15 points"
  expect clue_text(tab, "string")
    == "It runs from the earliest arrival, turbine 1 at −1.2 s, to the latest, turbine 6 at 2.7 s. The ring is on the witness, turbine 3 at 0.6 s. Where on the string was the wind as it reached the witness?"
  expect not tab.screen().contains("%")

  take_clues(tab, 1)
  expect clue_text(tab, "knot")
    == "It's 46% of the way from 1 to 6. The wind got there as it reached turbine 3. It blew square to the line through the two, toward the string's later end, at 6."
  expect offer(tab) is none and tab.is_visible("No arrow yet") and not tab.screen().contains("°")

  lock(tab, 177)
  expect clues_shown(tab) == ["The knot", "The string", "Arrivals"]
  pick_and_reveal(tab, "C")
  expect clues_shown(tab) == [] and tab.texts(css(".verdict dt"))[1] == "3 clues cost 30"
  expect tab.texts(css(".verdict dd")) == ["70 / 70", "−30", "30 / 30"]
  expect tab.texts(css(".progress li"))[4] == "70"
}

test "a double click buys just the arrivals, and leaves the arrow alone" {
  tab = open_question(7, :iron)
  tab.type("Wind from", "24")
  tab.double_click("Take a clue")
  expect clues_shown(tab) == ["Arrivals"] and tab.value("Wind from") == "24"
  expect column(tab, 1) == "1, 2, 3, 4, 5, 6, 7, 8"
  expect column(tab, 2) == "0.0 s, 0.3 s, 0.9 s, 1.7 s, 2.0 s, 2.2 s, 2.6 s, 4.7 s"
  expect column(tab, 3) == "0.0 s, 1.2 s, 1.2 s, 0.5 s, 0.5 s, 0.0 s, 0.0 s, 1.2 s"
  expect column(tab, 4) == "0.0 s, −0.9 s, −0.3 s, 1.2 s, 1.5 s, 2.2 s, 2.6 s, 3.5 s"
  tab.click("Lock in the arrow")
  expect offer(tab) is none
  pick_and_reveal(tab, "C")
  expect tab.texts(css(".verdict dt"))[1] == "1 clue cost 5"
  expect tab.texts(css(".verdict dd")) == ["56 / 70", "−5", "30 / 30"]
  expect tab.texts(css(".progress li"))[1] == "81"
}

test "with no delay the string comes first, and no more is taken off than the arrow earned" {
  tab = open_question(7, :meadow)
  take_clues(tab, 2)
  expect clues_shown(tab) == ["The knot", "The string"] and offer(tab) is none
  expect clue_text(tab, "knot")
    .starts_with("It's 93% of the way from 1 to 8. The wind got there as it reached turbine 7.")
  answer(tab, 222, "B")
  expect tab.texts(css(".verdict dt"))[1] == "2 clues cost 25, but the arrow's points stop at 0"
  expect tab.texts(css(".verdict dd")) == ["16 / 70", "−16", "30 / 30"]
  expect tab.texts(css(".total")) == ["30 points"]
  reach_question(tab)
  expect clues_shown(tab) == [] and offer(tab) == "Arrivals, 5 points"
}

test "each press of a key buys one clue, however long it's held, and that clue is announced" {
  tab = open_question(7, :spur)
  expect tab.count(css(".announcement")) == 1 and announced(tab) == ""
  tab.focus("Take a clue")
  tab.key_down("enter")
  tab.key_repeat("enter")
  tab.key_up("enter")
  expect announced(tab)
    == "Arrivals. The wind reached turbine 1 at −1.2 s, turbine 2 at −1.0 s, turbine 3 at 0.6 s, turbine 4 at 1.0 s, turbine 5 at 1.5 s, turbine 6 at 2.7 s."
  tab.press("space")
  expect announced(tab) == "The string. {clue_text(tab, "string")}"
  tab.press("enter")
  expect announced(tab) == "The knot. {clue_text(tab, "knot")}" and tab.is_focused(css(".clues"))
}

// The first press brings the hill into view. At these heights, that puts a control under the
// second.
test "on a phone, the rest of a double click or tap presses nothing else" {
  set_time_limit(120s)
  tab = open_question(7, :iron)
  tab.type("Wind from", "24")
  (height, control) = each((540, "Time"), (777, "Wind from"), (935, "Lock in the arrow"))
  tab.resize(390, height)
  tab.scroll_by(css(".scene"), 0.0, 2000.0)
  (x, y) = middle_of(tab.bounding_box("Take a clue"))
  if each(true, false) {
    tab.double_click("Take a clue")
  } else {
    tab.tap("Take a clue")
    tab.finger_down(css(".game"), x, y)
    tab.finger_up()
  }

  under = tab.bounding_box(control)
  expect under.y < y < under.y + under.height
  expect clues_shown(tab) == ["Arrivals"] and tab.bounding_box(css("#farm")).y >= 0.0
  expect tab.value("Wind from") == "24" and tab.is_enabled("Wind from")
  expect tab.value("Time") == tab.attribute("Time", "max")
}

test "on a phone, the arrow's slider takes a finger again a moment after a clue" {
  set_time_limit(120s)
  tab = open_question(7, :meadow)
  tab.resize(390, 800)
  tab.tap("Take a clue")
  wait(600ms)
  tab.tap("Wind from")
  expect not tab.is_visible("No arrow yet")
}
