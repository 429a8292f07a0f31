import test_tabs { BoundingBox, BrowserTab, css }
import ../playing {
  abandon_drag, answer, begin_drag, drag_on_hill, edge, lock, middle_of, open_phone, open_question,
  open_walk, picked, point_to, reading, watch,
}
import ../rules/farm { Farm }
import ../rules/hillsides { Hillside }
import ../rules/planting
import ../words

with test_tabs

fn ready_to_answer() -> BrowserTab {
  tab = open_walk(7)
  watch(tab)
  tab
}

test "a drag draws the wind the way it blows, and names where it's from" {
  tab = ready_to_answer()
  (width, height) = each((1600, 700), (1000, 1000), (390, 800))
  tab.resize(width, height)
  expect reading(tab) == "No arrow yet" and tab.count(css(".sketch")) == 0
  drag_on_hill(tab, (200, 600), (600, 200))
  expect reading(tab) == "From the south-west, 225°" and tab.value("Wind from") == "225"
  drag_on_hill(tab, (700, 100), (700, 500))
  expect reading(tab) == "From the north, 0°"
  expect edge(tab) == "translate(700 500) rotate(0)"
}

test "nothing can be drawn or picked before the gust has been watched" {
  tab = open_walk(7)
  drag_on_hill(tab, (200, 600), (600, 200))
  drag_on_hill(tab, (912, 650), (912, 650))
  expect tab.count(css(".hidden-label")) == 0
  watch(tab)
  expect reading(tab) == "No arrow yet"
  lock(tab, 0)
  expect picked(tab) == []
  expect tab.texts(css(".hidden-label .letter")) == ["A", "B", "C"]
}

test "a tap picks a hidden turbine, and leaves the arrow as it was" {
  tab = ready_to_answer()
  drag_on_hill(tab, (200, 400), (600, 400))
  tab.click("Lock in the arrow")
  drag_on_hill(tab, (912, 650), (920, 655))
  expect picked(tab) == ["B"] and tab.attribute("Turbine B", "aria-pressed") == "true"
  drag_on_hill(tab, (300, 100), (300, 100))
  expect picked(tab) == ["B"] and reading(tab) == "From the west, 270°"
  tab.click("Turbine C")
  expect picked(tab) == ["C"] and tab.attribute("Turbine B", "aria-pressed") == "false"
}

// On walk 8, B's foot is at (148, 415), just below C. On walk 1, C's is at (255, 626). Both are
// heavy.
test "a tap on a turbine's top blade picks that turbine" {
  set_time_limit(120s)
  (number, blade, letter) = each((8, (148, 299), "B"), (1, (255, 492), "C"))
  tab = open_question(number, :iron)
  lock(tab, 0)
  drag_on_hill(tab, blade, blade)
  expect picked(tab) == [letter]
}

fn has_stacked_pair(farm: Farm) -> Bool {
  spots = farm.hidden.map(turbine => turbine.spot)
  spots.any(high => spots.any(low => (low.x - high.x).abs() < 50 and 0 < low.y - high.y < 150))
}

// These are the first farms on which one hidden turbine stands close below another.
test "a tap on any part of a hidden turbine that shows picks that turbine" {
  set_time_limit(120s)
  hillside = each(Hillside.iron, Hillside.ridge)
  numbers =
    List.filled_by(80, i => i + 1).filter(it => has_stacked_pair(planting.plant(it, hillside)))
  number = numbers[each(0..2)]
  tab = open_question(number, hillside)
  lock(tab, 0)
  tab.resize(each(1280, 390), 800)
  picture = tab.bounding_box(css(".scene"))
  for i, turbine in planting.plant(number, hillside).hidden {
    place = "[transform='translate({turbine.spot.x} {turbine.spot.y})']"
    covers = tab.bounding_boxes(css("#farm :not({place}) > .label :is(rect, .foot)"))
    for part in tab.bounding_boxes(css("{place} :is(.tip, .hub, .tower, .label rect)")) {
      (x, y) = middle_of(part)
      around = BoundingBox { x: x - 1.0, y: y - 1.0, width: 2.0, height: 2.0 }
      if covers.any(cover => cover.overlaps(around)) { continue }
      tab.press(if i == 0 { "b" } else { "a" })
      tab.point_at(css(".scene"), x - picture.x, y - picture.y)
      tab.pointer_down()
      tab.pointer_up()
      expect picked(tab) == [words.letter(i)]
    }
  }
}

test "a drag that ends on a hidden turbine doesn't pick it" {
  tab = ready_to_answer()
  lock(tab, 270)
  drag_on_hill(tab, (512, 650), (912, 650))
  expect picked(tab) == [] and reading(tab) == "From the west, 270°"
}

test "Escape in the middle of a drag puts the old arrow back" {
  tab = ready_to_answer()
  drag_on_hill(tab, (200, 400), (600, 400))
  before = edge(tab)
  tab.pointer_down()
  point_to(tab, 600, 100)
  expect reading(tab) == "From the south, 180°"
  tab.press("escape")
  point_to(tab, 900, 100)
  tab.pointer_up()
  expect reading(tab) == "From the west, 270°" and edge(tab) == before
}

test "a second finger ends the stroke, and a touch that's interrupted draws nothing" {
  tab = open_phone(7, 1280, 800)
  watch(tab)
  tab.finger_down(css("#farm"), 300.0, 300.0)
  tab.finger_move(css("#farm"), 100.0, 300.0)
  expect reading(tab) == "From the east, 90°"
  if each(true, false) {
    tab.finger_down(css("#farm"), 100.0, 100.0, finger: 2)
    expect reading(tab) == "No arrow yet"
    tab.finger_up(finger: 2)
    tab.finger_move(css("#farm"), 100.0, 500.0)
    tab.finger_up()
  } else {
    tab.cancel_touch()
  }

  expect reading(tab) == "No arrow yet" and tab.is_disabled("Undo")
}

// The turbines in view run from 191 to 701 across, and from 198 to 633 down.
test "the slider and its buttons turn the arrow, even across north" {
  tab = ready_to_answer()
  tab.type("Wind from", "359")
  tab.click("Turn clockwise")
  expect reading(tab) == "From the north, 0°"
  tab.click("Turn anticlockwise")
  tab.click("Turn anticlockwise")
  expect edge(tab) == "translate(446 417) rotate(358)"
}

test "the slider's first move can be to due north" {
  tab = ready_to_answer()
  tab.type("Wind from", "0")
  expect reading(tab) == "From the north, 0°"
}

test "the arrow runs from the press to the release, with its head at the release" {
  tab = ready_to_answer()
  drag_on_hill(tab, (700, 100), (700, 500))
  expect tab.attribute(css(".sketch .arrow"), "transform") == "translate(0 -400)"
  expect tab.attribute(css(".sketch .body"), "d") == "M-3 0 H3 V376 h9 L0 400 l-12 -24 h9 Z"
}

// On Old Iron they run from 308 to 791 across, and from 85 to 516 down.
test "where an arrow was drawn is forgotten on the next hillside" {
  tab = ready_to_answer()
  drag_on_hill(tab, (700, 100), (700, 500))
  answer(tab, 10, "A")
  tab.click("Next hillside")
  watch(tab)
  tab.type("Wind from", "90")
  expect edge(tab) == "translate(549 302) rotate(90)"
}

test "a locked arrow's edge slides with a drag or the list, and doesn't turn" {
  tab = ready_to_answer()
  lock(tab, 120)
  point_to(tab, 300, 400)
  tab.pointer_down()
  for x in [500, 310, 800] {
    point_to(tab, x, 400)
    expect edge(tab) == "translate({x} 400) rotate(120)"
  }

  tab.pointer_up()
  expect tab.attribute(css(".sketch .arrow"), "transform") == "translate(0 -220)"
  for control in ["Wind from", "Turn clockwise", "Turn anticlockwise"] {
    expect tab.is_disabled(control)
  }

  tab.type("Lay the edge on turbine", "B")
  expect edge(tab) == "translate(912 682) rotate(120)"
  expect reading(tab) == "From the south-east, 120°" and picked(tab) == []
}

test "locking leaves the edge where it lay, and Escape puts it back there" {
  tab = ready_to_answer()
  drag_on_hill(tab, (700, 100), (700, 500))
  tab.click("Lock in the arrow")
  expect edge(tab) == "translate(700 500) rotate(0)"
  abandon_drag(tab, (300, 400), (500, 400))
  expect edge(tab) == "translate(700 500) rotate(0)"
}

test "a drag that's under way as the arrow is locked can't turn it or take it back" {
  tab = ready_to_answer()
  begin_drag(tab, (200, 400), (600, 400))
  tab.press_in("Lock in the arrow", "enter")
  point_to(tab, 600, 100)
  if each(true, false) { tab.press("escape") }
  tab.pointer_up()
  expect edge(tab) == "translate(600 400) rotate(270)" and reading(tab) == "From the west, 270°"
}
