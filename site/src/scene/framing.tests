// Where the farm stands in the picture says nothing of the wind.
import test_tabs { BoundingBox, BrowserTab, css }
import ../playing { open_walk }
import ../rules/compass

with test_tabs

fn middle_of(box: BoundingBox) -> (F64, F64) { (box.x + box.width / 2.0, box.y + box.height / 2.0) }

// Where each turbine's foot is on the screen, in units of the map from the middle of the hill. The
// picture is 1,100 by 880, and its top 120 are sky.
fn feet_from_middle(tab: BrowserTab) -> List<(F64, F64)> {
  picture = tab.bounding_box(css(".scene"))
  scale = min(picture.width / 1100.0, picture.height / 880.0)
  (x, y) = middle_of(picture)
  tab.bounding_boxes(css("#farm :is(.foot, .badge)")).map(foot => {
    (foot_x, foot_y) = middle_of(foot)
    ((foot_x - x) / scale, (foot_y - y) / scale - 60.0)
  })
}

test "on the first screen, an arrow from the farm's middle to the hill's isn't the wind" {
  feet = feet_from_middle(open_walk(7))
  arrow = compass.source_of(-feet.sum(foot => foot.0), -feet.sum(foot => foot.1))
  expect feet.size == 8 and compass.turn_between(252, arrow).abs() >= 38
}
