import test_tabs { BrowserTab, css }
import ../playing {
  answer, clue_text, clues_shown, open_question, open_walk, play_hillsides, reach_question,
  saves_of, take_clues,
}

with test_tabs

// The string's ends and the witness, the knot's percent, the working's wind and the true one.
fn expect_working(tab: BrowserTab, turbines: (Int, Int, Int), percent: Int, winds: (Int, Int)) {
  (early, late, witness) = turbines
  for part in [
    "earliest arrival, turbine {early}",
    "latest, turbine {late}",
    "witness, turbine {witness}",
  ] {
    expect clue_text(tab, "string").contains(part)
  }

  expect clue_text(tab, "knot").starts_with("It's {percent}% of the way from {early} to {late}.")
  expect tab.texts(css(".outcome b")) == ["{winds.0}°", "{winds.1}°"]
  expect tab.count(css(".string, .witness, .knot, .knot-line")) == 4
  expect tab.count(css(".fan")) == 0
}

fn expect_no_working(tab: BrowserTab) {
  expect clues_shown(tab) == [] and tab.count(css(".outcome, .string, .knot, .arrival")) == 0
}

test "the working shows every clue in place of the arrows, and changes nothing that's saved" {
  tab = open_question(7, :iron)
  take_clues(tab, 1)
  expect tab.count("Show the working") == 0
  answer(tab, 24, "C")
  saves = saves_of(tab)
  expect not tab.is_checked("Show the working")
  expect_no_working(tab)

  tab.press_in("Show the working", "space")
  expect_working(tab, (2, 8, 5), 55, (15, 14))
  expect clues_shown(tab) == ["Arrivals", "The string", "The knot"]
    and tab.count(css(".arrival")) == 8
  expect tab.has_text(css(".outcome"), "a few degrees out") and tab.count(css(".paint")) == 1
  expect tab.texts(css(".swatch")) == ["The string", "From the knot to the witness"]
  expect tab.texts(css(".verdict dd")) == ["56 / 70", "−5", "30 / 30"]

  tab.click("Show the working")
  expect_no_working(tab)
  expect tab.count(css(".fan .arrow")) == 3 and tab.count(css(".rim")) == 1
  expect saves_of(tab) == saves and tab.texts(css(".progress li"))[1] == "81"
}

test "the working doesn't follow a player to the next hillside, or to its replay" {
  tab = open_question(7, :meadow)
  answer(tab, 252, "B")
  tab.click("Show the working")
  reach_question(tab)
  expect_no_working(tab)
  answer(tab, 14, "C")
  expect not tab.is_checked("Show the working") and tab.texts(css(".total")) == ["200 points"]
}

test "a hillside that took no clue has its working, from the summary too" {
  tab = open_question(7, :ridge)
  answer(tab, 283, "B")
  tab.click("Show the working")
  expect_working(tab, (1, 8, 5), 63, (284, 283))
  expect clues_shown(tab) == ["The string", "The knot"]
  tab.click("Next hillside")
  play_hillsides(tab, 3, 4)
  tab.click("See how you did")
  tab.click("Show the working")
  tab.click("Replay The Long Ridge")
  expect_no_working(tab)
  tab.click("Show the working")
  expect_working(tab, (1, 8, 5), 63, (284, 283))
  expect tab.texts(css(".legs strong"))[2] == "100" and tab.count(css(".clue-count")) == 0
}

test "the working breaks ties by the lower number, and owns up to its worst miss" {
  set_time_limit(120s)
  (number, turbines, percent, winds) = each(
    (16, (1, 5, 4), 70, (274, 275)),
    (24, (1, 4, 2), 0, (311, 311)),
    (196, (1, 6, 2), 38, (280, 285)),
  )
  tab = open_question(number, :spur)
  answer(tab, 0, "A")
  tab.click("Show the working")
  expect_working(tab, turbines, percent, winds)
}
