// Which layout each screen gets. site/test/small-screens.mjs checks that each can be played.
import test_tabs { css }
import ./playing { lock, open_question }

with test_tabs

type Side = beside | below

// Each screen's size, where its panel is, and whether its header shows each hillside's points.
const screens: List<(Int, Int, Side, Bool)> = [
  (560, 360, :beside, false),
  (639, 360, :beside, false),
  (640, 361, :beside, true),
  (899, 800, :beside, true),
  (900, 1000, :beside, true),
  (559, 360, :below, false),
  (560, 361, :below, false),
  (639, 361, :below, false),
  (640, 800, :below, false),
  (899, 1000, :below, false),
]

test "the panel is beside the hill or below it, and only a wide screen lists the points" {
  set_time_limit(120s)
  tab = open_question(7, :iron)
  lock(tab, 14)
  for (width, height, side, lists_points) in screens {
    tab.resize(width, height)
    (hill, panel) = (tab.bounding_box(css("#farm")), tab.bounding_box(css("#panel")))
    expect (panel.x >= hill.x + hill.width) == (side == :beside)
    expect (panel.y >= hill.y + hill.height) == (side == :below)
    expect tab.texts(css(".progress li")).size == if lists_points { 5 } else { 0 }
  }
}
