// The other page tests have answers for walk 7 that were worked out by hand. These take any walk,
// and compare the page with plain sums on its farms, which rules/links.tests pins.
import test_tabs { BrowserTab, css, open_tab }
import ./playing {
  answer, drag_clock_to_end, lock, open_walk, pick_and_reveal, play_hillsides, skip_gust,
}
import ./rules/farm { Farm }
import ./rules/hillsides { Hillside }
import ./rules/planting { WalkNumber }
import ./rules/turbine { Turbine, Weight }

with test_tabs

table delay_of(weight: Weight) -> Int {
  :light  => 0
  :medium => 500_000
  :heavy  => 1_200_000
}

fn wakes_at(farm: Farm, turbine: Turbine) -> Int {
  farm.front.east * turbine.spot.x + farm.front.south * turbine.spot.y + delay_of(turbine.weight)
}

fn first_start(farm: Farm) -> Int {
  farm.seen.map(turbine => wakes_at(farm, turbine)).min() else panic("no turbine is in view")
}

fn seconds(time: Int) -> Text { (F64((time + 50_000) / 100_000) / 10.0).to_fixed(1) }

fn time_label(farm: Farm, turbine: Turbine) -> Text {
  "{seconds(wakes_at(farm, turbine) - first_start(farm))} s"
}

fn delay_labels(turbine: Turbine) -> List<Text> {
  if turbine.weight == :light { [] } else { ["+{seconds(delay_of(turbine.weight))}"] }
}

fn place_of(turbine: Turbine) -> Text {
  "[transform='translate({turbine.spot.x} {turbine.spot.y})']"
}

fn labels_at(tab: BrowserTab, turbine: Turbine) -> List<Text> {
  tab.texts(css("#farm {place_of(turbine)} .label text"))
}

fn expect_standing(tab: BrowserTab, turbines: [Turbine]) {
  expect tab.count(css(".turbine")) == turbines.size
  for turbine in turbines {
    expect tab.count(css(".turbine{place_of(turbine)} .{turbine.weight.name}-weight")) == 1
  }
}

// The edge is drawn `along` units down a picture that's turned by `angle`. Each turbine has to be
// as far ahead of it, to within a unit, as the front has still to travel.
fn expect_edge_at(tab: BrowserTab, farm: Farm, tenths: Int) {
  tab.type("Time", "{tenths}")
  angle = number_in(tab, ".paint", "rotate(").to_radians()
  along = number_in(tab, ".leading-edge", "translate(0 ")
  pace = F64(farm.front.east).hypot(F64(farm.front.south))
  for turbine in farm.seen + farm.hidden {
    drawn_lead = F64(turbine.spot.y) * angle.cos() - F64(turbine.spot.x) * angle.sin() - along
    arrival = wakes_at(farm, turbine) - delay_of(turbine.weight) - first_start(farm)
    expect drawn_lead.is_near(F64(arrival - tenths * 100_000) / pace, 1.0)
  }
}

fn number_in(tab: BrowserTab, selector: Str, prefix: Str) -> F64 {
  transform = tab.attribute(css(selector), "transform") else panic("{selector} isn't placed")
  transform.replace(prefix, "").replace(")", "").to_float() else panic("can't read {transform}")
}

const letters: List<Text> = ["A", "B", "C", "D"]

fn play_truly(tab: BrowserTab, farm: Farm) {
  expect_standing(tab, farm.seen)
  skip_gust(tab)
  expect_standing(tab, farm.seen)
  for turbine in farm.seen {
    order = farm.seen.count(other => wakes_at(farm, other) <= wakes_at(farm, turbine))
    expect labels_at(tab, turbine) == ["{order}", time_label(farm, turbine)] + delay_labels(turbine)
  }

  lock(tab, farm.front.bearing())
  expect_standing(tab, farm.seen + farm.hidden)
  for i, turbine in farm.hidden {
    expect labels_at(tab, turbine) == [letters[i]] + delay_labels(turbine)
  }

  starts = farm.hidden.map(turbine => wakes_at(farm, turbine))
  first = starts.find(starts.min() else 0) else panic("nothing is hidden")
  pick_and_reveal(tab, letters[first])
  expect_edge_at(tab, farm, 20)
  drag_clock_to_end(tab)
  for i, turbine in farm.hidden {
    time = "{if i == first { "1st: " } else { "" }}{time_label(farm, turbine)}"
    expect labels_at(tab, turbine) == [time, letters[i]] + delay_labels(turbine)
  }
}

fn play_whole_walk(tab: BrowserTab, number: WalkNumber) {
  for hillside in Hillside.all {
    if hillside != :meadow { tab.click("Next hillside") }
    play_truly(tab, planting.plant(number, hillside))
  }

  expect tab.texts(css(".total")) == ["500 points"]
}

test "a link shows its own farms with their true starts, and true answers earn 500" {
  set_time_limit(120s)
  number = each(1, 2, 365, 4321, 9999)
  play_whole_walk(open_walk(number), number)
}

test "a link gives the same walk to a tab that's part of the way through another" {
  set_time_limit(120s)
  tab = open_walk(7)
  play_hillsides(tab, 0, 1)
  tab.visit("/?walk=808")
  play_whole_walk(tab, 808)
}

test "a walk that was chosen at random is the one that its challenge links to" {
  set_time_limit(120s)
  tab = open_tab("/")
  for hillside in Hillside.all {
    if hillside != :meadow { tab.click("Next hillside") }
    skip_gust(tab)
    answer(tab, 0, "A")
  }

  tab.click("See how you did")
  tab.click("Challenge a friend")
  last = planting.plant(linked_by(tab.copied() else ""), :spur)
  expect_standing(tab, last.seen + last.hidden)

  tab.click("Take a new walk")
  play_whole_walk(tab, linked_by(tab.address()))
}

fn linked_by(link: Str) -> WalkNumber {
  (_, number) = link.cut_text("?walk=")
  number?.to_int() else panic("{link} names no walk")
}
