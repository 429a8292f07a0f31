import test_tabs { BrowserTab, css }
import ../playing { drag_clock_to_end, lock, open_walk, pick_and_reveal, skip_gust }
import ../rules/hillsides { Hillside }
import ../rules/turbine { Weight }

with test_tabs

// For each turbine, where its three blades are drawn, measured from its hub.
fn blade_shapes(tab: BrowserTab, within: Str) -> List<List<F64>> {
  blades = tab.bounding_boxes(css("{within} .blade"))
  var shapes = List<List<F64>>()
  for i, hub in tab.bounding_boxes(css("{within} .hub")) {
    shapes.push(blades[3 * i..3 * i + 3].flat_map(blade => [
      blade.x - hub.x,
      blade.y - hub.y,
      blade.width,
      blade.height,
    ]))
  }

  shapes
}

fn are_alike(shape: [F64], other: [F64]) -> Bool {
  List.filled_by(shape.size, i => shape[i].is_near(other[i], 0.05)).all(is_near => is_near)
}

test "every rotor is drawn the same way, whatever the wind" {
  tab = open_walk(7)

  // This holds the spinning rotors still, so that they can be measured too.
  tab.set_reduced_motion(true)
  usual = blade_shapes(tab, "#farm")[0]
  for number in 1..=8 {
    tab.visit("/?walk={number}")
    still = blade_shapes(tab, "#farm")
    skip_gust(tab)
    lock(tab, 0)
    (turning, hidden) = (blade_shapes(tab, "#farm .turning"), blade_shapes(tab, ".fogbound"))
    expect (still.size, turning.size, hidden.size) == (8, 8, 3)
    for shape in still + turning + hidden { expect are_alike(shape, usual) }
  }
}

// site/test/rotors.mjs does this with the rotors spinning, which a page test can't follow.
test "rotors of each size are alike on every hillside, before, during and after the gust" {
  set_time_limit(120s)
  tab = open_walk(each(3, 7))
  tab.set_reduced_motion(true)
  var usual = Map<Weight, List<F64>>()
  for hillside in Hillside.all {
    if hillside != :meadow { tab.click("Next hillside") }
    expect_usual_rotors(tab, edit usual)
    skip_gust(tab)
    expect_usual_rotors(tab, edit usual)
    lock(tab, 0)
    expect_usual_rotors(tab, edit usual)
    pick_and_reveal(tab, "A")
    drag_clock_to_end(tab)
    expect_usual_rotors(tab, edit usual)
  }

  expect usual.size == 3
}

// The first rotor that's seen of each size becomes the usual one.
fn expect_usual_rotors(tab: BrowserTab, edit usual: Map<Weight, List<F64>>) {
  for weight in Weight.all {
    machines = "#farm .machine.{weight.name}-weight"
    if tab.count(css(machines)) == 0 { continue }
    for shape in blade_shapes(tab, machines) {
      expect are_alike(shape, usual.get_or_insert(weight, shape))
    }
  }
}
