import test_tabs { css, wait }
import ../playing { answer, lock, open_walk, pick_and_reveal, reach_question, turning_count, watch }

with test_tabs

test "the front isn't revealed until there's both an arrow and a pick" {
  tab = open_walk(7)
  watch(tab)
  tab.type("Wind from", "100")
  expect tab.count("Reveal the front") == 0
  tab.click("Lock in the arrow")
  expect tab.is_disabled("Reveal the front")
}

test "a right pick and a near arrow are scored" {
  tab = open_walk(7)
  watch(tab)
  answer(tab, 244, "B")
  expect tab.texts(css(".headline")) == ["Very close. It came from the west, 252°."]
  expect tab.texts(css(".verdict dt"))
    == ["You drew 244°, which is 8° off", "B woke first, as you said"]
  expect tab.texts(css(".verdict dd")) == ["60 / 70", "30 / 30"]
}

test "an arrow that's drawn backward is told so" {
  tab = open_walk(7)
  watch(tab)
  answer(tab, 70, "C")
  expect tab.has_text(css(".headline"), "Back to front.")
  expect tab.texts(css(".verdict dt"))
    == ["You drew 70°, which is 178° off", "B woke first, and you said C"]
  expect tab.texts(css(".verdict dd")) == ["0 / 70", "0 / 30"]
}

test "the hidden turbines sleep until the replay, where the winner wakes alone" {
  tab = open_walk(7)
  watch(tab)
  lock(tab, 252)
  tab.click("Play")
  wait(30s)
  expect tab.count(css(".fogbound")) == 3 and tab.count(css(".looming .turning")) == 0
  expect tab.count(css(".paint")) == 0 and tab.count(css(".first")) == 0
  expect tab.texts(css(".hidden-label .time")) == [] and tab.texts(css(".lettered")) == []
  pick_and_reveal(tab, "A")
  expect turning_count(tab) == 0 and tab.count(css(".paint")) == 1
  tab.type("Time", "56")
  expect turning_count(tab) == 9 and tab.count(css(".fogbound")) == 2
  expect tab.texts(css(".hidden-label:has(.first) .letter")) == ["B"]
  tab.click("Play")
  wait(5s)
  expect tab.texts(css(".hidden-label .time")) == ["6.3 s", "1st: 5.5 s", "6.3 s"]
  expect tab.texts(css(".lettered")) == ["B", "A", "C"] and tab.count(css(".first")) == 1
}

// The first turbine, at (191, 353), is 72.6 units from the corner along a wind from 252°, and the
// front covers 106.4 units in a second.
test "the painted edge is on the first turbine when it starts, and each stripe is a second" {
  tab = open_walk(7)
  watch(tab)
  answer(tab, 200, "A")
  expect tab.attribute(css(".paint"), "transform") == "rotate(252)"
  tab.type("Time", "0")
  expect tab.attribute(css(".leading-edge"), "transform") == "translate(0 72.6)"
  expect tab.count(css(".stripe[y='72.6'][height='106.4']")) == 1
  tab.type("Time", "20")
  expect tab.attribute(css(".leading-edge"), "transform") == "translate(0 285.3)"
  expect tab.attribute(css("#swept rect"), "y") == "-7714.7"
}

test "each miss gets its own verdict, up to the last degree" {
  set_time_limit(120s)
  tab = open_walk(7)
  for (bearing, miss, opening) in [
    (255, 3, "Dead on."),
    (25, 11, "Roughly right."),
    (303, 20, "Roughly right."),
    (3, 134, "The wind gave you the slip."),
    (312, 135, "Back to front."),
  ] {
    reach_question(tab)
    answer(tab, bearing, "A")
    expect tab.texts(css(".verdict dt"))[0] == "You drew {bearing}°, which is {miss}° off"
    expect tab.texts(css(".headline"))[0].starts_with(opening)
    if bearing == 303 {
      expect tab.has_text(css(".moral"), "You leaned the other way.")
    }
  }

  tab.click("See how you did")
  expect tab.texts(css(".legs strong")) == ["70", "54", "36", "0", "0"]
  expect tab.texts(css(".final")) == ["160 of 500 points"]
  expect tab.texts(css("h2")) == ["Weathercock"]
}
