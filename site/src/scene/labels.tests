import test_tabs { css }
import ../playing { answer_and_skip_replay, open_question }
import ../rules/hillsides { Hillside }

with test_tabs

// On these, a delay lay under a start, under another delay, and under one by the east edge.
test "close neighbors' labels don't cover each other" {
  (number, hillside, width) =
    each((602, Hillside.iron, 390), (3558, Hillside.pastures, 390), (6132, Hillside.iron, 1280))
  tab = open_question(number, hillside)
  tab.resize(width, 800)
  tags = tab.bounding_boxes(css("#farm :is(.time, .delay) rect"))
  for i, tag in tags { expect not tags[..i].any(other => other.overlaps(tag)) }
}

// C stands just below B here, with its rotor over B's start.
test "no turbine is drawn over a label" {
  tab = open_question(3558, :pastures)
  answer_and_skip_replay(tab)
  expect tab.count(css("#farm .label")) == 12 and tab.count(css("#farm .turbine")) == 12
  expect tab.count(css("#farm :has(.label) ~ :is(.turbine, :has(.turbine))")) == 0
}
