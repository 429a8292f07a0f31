import test_tabs { BrowserTab, css }
import ../playing { lock, open_walk, pick_and_reveal, play_hillsides, skip_gust, turning_count }

with test_tabs

// On this hillside the wind reaches the heavy turbine at (501, 516) at 3.5 seconds, and it starts
// at 4.7. In the fog, A starts at 5.7, B at 5.6, and C, which is reached at 3.9, at 5.1.
fn on_old_iron() -> BrowserTab {
  tab = open_walk(7)
  play_hillsides(tab, 0, 0)
  tab.click("Next hillside")
  skip_gust(tab)
  lock(tab, 14)
  tab
}

fn turbine_at(place: Str) -> Text { ".turbine[transform='translate({place})']" }

test "a heavy rotor stands still for its delay after the wind has reached it" {
  tab = on_old_iron()
  tab.type("Time", "47")
  expect turning_count(tab) == 7 and tab.count(css("{turbine_at("501 516")} .turning")) == 0
  tab.type("Time", "48")
  expect tab.count(css("{turbine_at("501 516")} .turning")) == 1
}

test "the fog lifts from a turbine as the front reaches it, but only in the replay" {
  tab = on_old_iron()
  expect tab.count(css(".fogbound")) == 3
  pick_and_reveal(tab, "C")
  tab.type("Time", "38")
  expect tab.count(css(".fogbound")) == 3
  tab.type("Time", "40")
  expect tab.count(css(".fogbound")) == 2
    and tab.count(css("{turbine_at("933 664")}.fogbound")) == 0
  expect tab.count(css(".looming .turning")) == 0
}

test "each letter stands on its own turbine, and a heavier turbine is drawn larger" {
  tab = on_old_iron()
  var heights = List<F64>()
  for (letter, place) in [("B", "327 699"), ("A", "175 618"), ("C", "933 664")] {
    expect tab.texts(css(".hidden-label[transform='translate({place})'] .letter")) == [letter]
    heights.push(tab.bounding_box(css("{turbine_at(place)} .tower")).height)
  }

  expect heights[0] < heights[1] < heights[2]
}

test "the hidden starts are marked along the slider in the order that they happen" {
  tab = on_old_iron()
  pick_and_reveal(tab, "C")
  lefts = ["C", "B", "A"].map(letter => tab.bounding_box(css(".lettered", text: letter)).x)
  expect lefts[0] < lefts[1] < lefts[2]
}
