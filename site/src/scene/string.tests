import test_tabs { BrowserTab, css }
import ../playing {
  Pixel, begin_drag, drag_on_hill, lock, middle_of, open_question, pick_and_reveal, point_to,
  take_clues,
}

with test_tabs

fn drawn(tab: BrowserTab) -> List<Text> {
  ["string", "witness", "knot", "knot-line"]
    .filter(it => tab.count(css("#farm .{it}")) > 0)
    .map(it => Text(it))
}

// Where a turbine's foot is on the screen.
fn foot_of(tab: BrowserTab, number: Int) -> Pixel {
  middle_of(tab.bounding_boxes(css(".seen-label .foot"))[number - 1])
}

fn expect_near(one: Pixel, other: Pixel) {
  expect one.0.is_near(other.0, 0.5) and one.1.is_near(other.1, 0.5)
}

// On Old Iron, turbine 2 stands at (748, 95), 8 at (501, 516) and 5 at (308, 244). The knot is
// 24/44 of the way from 2 to 8, and 315.7 from 5.
test "each clue draws its own part of the working, until the reveal" {
  tab = open_question(7, :iron)
  take_clues(tab, 1)
  expect drawn(tab) == []
  take_clues(tab, 1)
  expect drawn(tab) == ["string", "witness"]
  expect tab.attribute(css(".string .core"), "d") == "M748 95 L501 516"
  expect tab.attribute(css(".witness"), "transform") == "translate(308 244)"
  take_clues(tab, 1)
  expect tab.attribute(css(".knot"), "transform") == "translate(613.3 324.6)"
  expect tab.attribute(css(".knot-line .core"), "d") == "M719.6 352.7 L201.6 215.9"
  expect tab.count(css(".sketch")) == 0
  tab.click("Watch again")
  lock(tab, 14)
  expect drawn(tab) == ["string", "witness", "knot", "knot-line"]
  expect tab.count(css("#farm :has(.label) ~ :is(.string, .witness, .knot, .knot-line)")) == 0
  pick_and_reveal(tab, "C")
  expect drawn(tab) == []
}

test "the clues move with the farm at the lock" {
  set_time_limit(120s)
  tab = open_question(7, :meadow)
  take_clues(tab, 2)
  unlocked = foot_of(tab, 1)
  lock(tab, 222)
  (early, late) = (foot_of(tab, 1), foot_of(tab, 8))
  string = tab.bounding_box(css(".string .core"))
  expect early.0 < unlocked.0 - 50.0
  expect_near(middle_of(string), ((early.0 + late.0) / 2.0, (early.1 + late.1) / 2.0))
  expect_near(middle_of(tab.bounding_box(css(".witness"))), foot_of(tab, 7))
  share = 38.0 / 41.0
  expect_near(
    middle_of(tab.bounding_box(css(".knot"))),
    (early.0 + share * (late.0 - early.0), early.1 + share * (late.1 - early.1)),
  )
}

test "a drag can begin on a clue, and goes on if one is taken in the middle of it" {
  set_time_limit(120s)
  tab = open_question(7, :iron)
  begin_drag(tab, (400, 100), (400, 300))
  for _ in 0..3 { tab.press_in("Take a clue", "enter") }
  expect tab.value("Wind from") == "0"
  point_to(tab, 600, 300)
  tab.pointer_up()
  expect tab.value("Wind from") == "315"
  drag_on_hill(tab, (613, 325), (413, 325))
  expect tab.value("Wind from") == "90"
}

test "a knot that's on a turbine's foot still shows round it" {
  set_time_limit(120s)
  tab = open_question(24, :spur)
  take_clues(tab, 3)
  tab.resize(each(1280, 390), 800)
  (knot, foot) = (tab.bounding_box(css(".knot")), tab.bounding_boxes(css(".seen-label .foot"))[0])
  expect_near(middle_of(knot), middle_of(foot))
  expect knot.width > 1.5 * foot.width
}

test "on a phone each clue brings the hill into view, and the arrivals are whole and full size" {
  set_time_limit(120s)
  tab = open_question(7, :iron)
  tab.resize(390, 800)
  starts = tab.bounding_boxes(css(".time text"))
  for _ in 0..3 {
    tab.scroll_by(css("h2"), 0.0, 300.0)
    expect tab.bounding_box(css("#farm")).y < 0.0
    tab.press_in("Take a clue", "enter")
    expect tab.bounding_box(css("#farm")).y >= 0.0
  }

  expect drawn(tab).size == 4 and not tab.overflows_horizontally(css("html"))
  tags = tab.bounding_boxes(css(".arrival rect"))
  expect tags.size == 8
  for i, text in tab.bounding_boxes(css(".arrival text")) {
    expect tags[i].x <= text.x and text.x + text.width <= tags[i].x + tags[i].width
    expect text.height >= starts[i].height - 0.01 and text.width >= starts[i].width - 0.01
  }
}
