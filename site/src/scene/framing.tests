// Where the farm stands in the picture says nothing of the wind.
import test_tabs { BoundingBox, BrowserTab, css }
import ../playing { answer, answer_and_skip_replay, middle_of, open_question, open_walk, skip_gust }
import ../rules/compass
import ../rules/hillsides { Hillside }

with test_tabs

// Where each turbine's foot is on the screen, in units of the map from the middle of the hill. The
// picture is 1,100 by 880, and its top 120 are sky.
fn feet_from_middle(tab: BrowserTab) -> List<(F64, F64)> {
  picture = tab.bounding_box(css(".scene"))
  scale = min(picture.width / 1100.0, picture.height / 880.0)
  (x, y) = middle_of(picture)
  tab.bounding_boxes(css("#farm :is(.foot, .badge)")).map(foot => {
    (foot_x, foot_y) = middle_of(foot)
    ((foot_x - x) / scale, (foot_y - y) / scale - 60.0)
  })
}

test "on the first screen, an arrow from the farm's middle to the hill's isn't the wind" {
  feet = feet_from_middle(open_walk(7))
  arrow = compass.source_of(-feet.sum(foot => foot.0), -feet.sum(foot => foot.1))
  expect feet.size == 8 and compass.turn_between(252, arrow).abs() >= 38
}

fn imbalance(offsets: [F64]) -> F64 {
  ((offsets.min() else panic("no feet")) + (offsets.max() else panic("no feet"))).abs() / 2.0
}

fn expect_centered(feet: [(F64, F64)]) {
  expect imbalance(feet.map(foot => foot.0)) < 3.0 and imbalance(feet.map(foot => foot.1)) < 3.0
}

// The farm's shape then settles its place, and leaves nothing to the wind or the hidden turbines.
test "until the lock, every farm has as much hill on each side of it as on the other" {
  set_time_limit(120s)
  (number, width) = each((1, 1280), (7, 390), (9999, 1600))
  tab = open_walk(number)
  tab.resize(width, 800)
  for hillside in Hillside.all {
    if hillside != :meadow { tab.click("Next hillside") }
    expect_centered(feet_from_middle(tab))
    skip_gust(tab)
    expect_centered(feet_from_middle(tab))
    answer(tab, 0, "A")
  }
}

fn is_within(inner: BoundingBox, outer: BoundingBox) -> Bool {
  outer.x <= inner.x
    and inner.x + inner.width <= outer.x + outer.width
    and outer.y <= inner.y
    and inner.y + inner.height <= outer.y + outer.height
}

fn expect_all_in_sight(tab: BrowserTab) {
  (picture, window) =
    (tab.bounding_box(css(".scene")), BoundingBox { x: 0.0, y: 0.0, width: 390.0, height: 800.0 })
  expect is_within(picture, window)
  for part in tab.bounding_boxes(css("#farm :is(.turbine, .foot, .label rect, .label text)")) {
    expect is_within(part, picture)
  }
}

test "on a phone, locking brings every turbine into view, with its label whole and full size" {
  set_time_limit(120s)
  tab = open_question(7, :spur)
  tab.resize(390, 800)
  tab.type("Wind from", "120")
  tab.scroll_by(css("h2"), 0.0, 300.0)
  expect tab.bounding_box(css("#farm")).y < 0.0
  tab.click("Lock in the arrow")
  expect tab.count(css(".hidden-label")) == 4 and tab.count(css(".seen-label")) == 6
  expect_all_in_sight(tab)

  // A start's tag is 58 units wide and a letter's 32. A phone draws 1,100 units across its width,
  // and labels half as large again.
  for (part, units) in [(".time rect", 58.0), (".badge", 32.0)] {
    for box in tab.bounding_boxes(css(part)) {
      expect box.width >= units * 1.5 * 390.0 / 1100.0 - 0.01
    }
  }
}

// No farm is deeper than the first, and none has its winner further to one side than the second.
test "the farms that fill the hill have no label cut off" {
  set_time_limit(120s)
  (number, hillside) = each((6164, Hillside.meadow), (8187, Hillside.pastures))
  tab = open_question(number, hillside)
  tab.resize(390, 800)
  answer_and_skip_replay(tab)
  expect tab.count(css(".first")) == 1
  expect_all_in_sight(tab)
}
