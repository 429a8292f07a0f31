import test_tabs { css, open_tab }
import ./rules/planting

with test_tabs

test "the first screen has a still farm, and the delay for each size" {
  tab = open_tab("/?walk=7")
  expect tab.texts(css("h2")) == ["Open Meadow"]
  expect tab.texts(css(".delays li")) == ["Light +0.0 s", "Medium +0.5 s", "Heavy +1.2 s"]
  expect tab.count(css(".turbine")) == 8 and tab.count(css(".turning")) == 0
  for turbine in planting.plant(7, :meadow).seen {
    place = "translate({turbine.spot.x} {turbine.spot.y})"
    expect tab.count(css(".turbine[transform='{place}']")) == 1
  }
}
