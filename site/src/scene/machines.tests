import test_tabs { BrowserTab, css }
import ../playing { open_walk, skip_gust }

with test_tabs

// For each turbine, where its three blades are drawn, measured from its hub.
fn blade_shapes(tab: BrowserTab, within: Str) -> List<List<F64>> {
  blades = tab.bounding_boxes(css("{within} .blade"))
  var shapes = List<List<F64>>()
  for i, hub in tab.bounding_boxes(css("{within} .hub")) {
    shapes.push(blades[3 * i..3 * i + 3].flat_map(blade => [
      blade.x - hub.x,
      blade.y - hub.y,
      blade.width,
      blade.height,
    ]))
  }

  shapes
}

fn are_alike(shape: [F64], other: [F64]) -> Bool {
  List.filled_by(shape.size, i => shape[i].is_near(other[i], 0.05)).all(is_near => is_near)
}

test "every rotor is drawn the same way, whatever the wind" {
  tab = open_walk(7)

  // This holds the spinning rotors still, so that they can be measured too.
  tab.set_reduced_motion(true)
  usual = blade_shapes(tab, "#farm")[0]
  for number in 1..=8 {
    tab.visit("/?walk={number}")
    still = blade_shapes(tab, "#farm")
    skip_gust(tab)
    (turning, hidden) = (blade_shapes(tab, "#farm .turning"), blade_shapes(tab, ".fogbound"))
    expect (still.size, turning.size, hidden.size) == (8, 8, 3)
    for shape in still + turning + hidden { expect are_alike(shape, usual) }
  }
}
