import test_tabs { BrowserTab, css }
import ../playing {
  answer, answer_and_skip_replay, lock, middle_of, open_question, pick_and_reveal, reach_question,
  take_clues, turning_count,
}
import ../rules/hillsides { Hillside }
import ../rules/planting
import ../rules/turbine { Turbine }
import ./frame

with test_tabs

// On these, a delay lay under a start, under another delay, and under one by the east edge.
test "close neighbors' labels don't cover each other" {
  set_time_limit(120s)
  (number, hillside, width) =
    each((602, Hillside.iron, 390), (3558, Hillside.pastures, 390), (6132, Hillside.iron, 1280))
  tab = open_question(number, hillside)
  lock(tab, 0)
  tab.resize(width, 800)
  tags = tab.bounding_boxes(css("#farm :is(.time, .delay) rect"))
  for i, tag in tags { expect not tags[..i].any(other => other.overlaps(tag)) }
}

// C stands just below B here, with its rotor over B's start.
test "no turbine is drawn over a label" {
  set_time_limit(120s)
  tab = open_question(3558, :pastures)
  answer_and_skip_replay(tab)
  expect tab.count(css("#farm .label")) == 12 and tab.count(css("#farm .turbine")) == 12
  expect tab.count(css("#farm :has(.label) ~ :is(.turbine, :has(.turbine))")) == 0
}

// How far a label goes from its turbine's foot, in units of the map.
data Reach { west: F64, east: F64, north: F64, south: F64 }

fn reach_of(tab: BrowserTab, turbine: Turbine) -> Reach {
  picture = tab.bounding_box(css("#farm"))
  scale = min(picture.width / F64(frame.width), picture.height / F64(frame.height))
  label = "#farm [transform='translate({turbine.spot.x} {turbine.spot.y})'] .label"
  (x, y) = middle_of(tab.bounding_box(css("{label} :is(.foot, .badge)")))
  var west = 0.0, east = 0.0, north = 0.0, south = 0.0
  for part in tab.bounding_boxes(css("{label} :is(rect, .foot)")) {
    (west, east) = (max(west, x - part.x), max(east, part.x + part.width - x))
    (north, south) = (max(north, y - part.y), max(south, part.y + part.height - y))
  }

  Reach { west: west / scale, east: east / scale, north: north / scale, south: south / scale }
}

// On every farm, rules/planting.tests finds any two turbines 112 units apart across or 132 down. So
// if each pair of labels would fit at those distances, none ever covers another. This farm has
// every size both in view and in the fog, and turbines by the east edge.
test "any two labels would fit side by side, however close their turbines stood" {
  set_time_limit(120s)
  (number, hillside) = (10, Hillside.pastures)
  farm = planting.plant(number, hillside)
  tab = open_question(number, hillside)
  answer_and_skip_replay(tab)
  (width, height) = each((1280, 800), (768, 1024), (390, 800), (844, 390))
  tab.resize(width, height)
  reaches = (farm.seen + farm.hidden).map(turbine => reach_of(tab, turbine))
  for i, one in reaches {
    // rules/panning.tests finds this much room between every turbine and the picture's edges.
    side = if i == farm.seen.size + farm.first { 68.0 } else { 44.0 }
    expect max(one.west, one.east) <= side and one.south <= 62.0
    for j, other in reaches {
      // There's only ever one "1st".
      if i == j and i == farm.seen.size + farm.first { continue }
      expect one.east + other.west <= 112.0 and one.south + other.north <= 132.0
    }
  }
}

fn times(tab: BrowserTab) -> Text { tab.texts(css(".seen-label .time")).join(", ") }

test "the first clue puts arrivals on the labels, and a switch brings back the starts" {
  tab = open_question(7, :iron)
  take_clues(tab, 1)
  arrivals = "0.0 s, −0.9 s, −0.3 s, 1.2 s, 1.5 s, 2.2 s, 2.6 s, 3.5 s"
  expect times(tab) == arrivals and tab.count(css(".arrival")) == 8
  expect tab.texts(css(".seen-label[transform='translate(748 95)'] text"))
    == ["2", "−0.9 s", "+1.2"]
  tab.click("Show arrivals on the hill")
  expect times(tab) == "0.0 s, 0.3 s, 0.9 s, 1.7 s, 2.0 s, 2.2 s, 2.6 s, 4.7 s"
  expect tab.count(css(".arrival")) == 0
  tab.press_in("Show arrivals on the hill", "space")
  expect times(tab) == arrivals

  // The wind has reached three turbines by now, but only one has started.
  tab.type("Time", "1")
  expect turning_count(tab) == 1 and times(tab) == arrivals
  lock(tab, 14)
  expect times(tab) == arrivals
  tab.click("Show arrivals on the hill")
  pick_and_reveal(tab, "C")
  expect tab.count(css(".arrival")) == 0
  for _ in 0..2 {
    reach_question(tab)
    answer(tab, 0, "A")
  }

  reach_question(tab)
  take_clues(tab, 1)
  expect times(tab) == "−1.2 s, −1.0 s, 0.6 s, 1.0 s, 1.5 s, 2.7 s"
}
