import test_tabs { BrowserTab, css }
import ../playing { answer, open_walk, play_hillsides, watch }

with test_tabs

fn style_of(tab: BrowserTab, bar: Str) -> Text {
  tab.attribute(css(".bar.{bar} i"), "style") else ""
}

test "a round farm pulls little, and isn't blamed for a wide miss" {
  tab = open_walk(7)
  watch(tab)
  expect tab.count(css(".fan")) == 0
  answer(tab, 237, "B")
  expect tab.texts(css(".bar span")) == ["Farm's shape", "Your arrow"]
  expect tab.texts(css(".bar b")) == ["+3°", "−15°"]
  expect style_of(tab, "shape") == "left: 50%; width: 5%;"
  expect style_of(tab, "yours") == "left: 25%; width: 25%;"
  expect tab.has_text(css(".moral"), "swings 3° clockwise")
  expect tab.has_text(css(".moral"), "That doesn't explain your miss.")
  expect tab.attribute(css(".pivot"), "transform") == "translate(452 421)"
  expect tab.attribute(css(".arrow.wind"), "transform") == "rotate(252)"
  expect tab.attribute(css(".arrow.shape"), "transform") == "rotate(255)"
  expect tab.attribute(css(".arrow.yours"), "transform") == "rotate(237)"
}

// The wind is from 229°, the layout alone makes it 259°, and with the delays it's 275°.
test "on a lopsided farm, the delays' bar starts where the shape's ends" {
  tab = open_walk(7)
  play_hillsides(tab, 0, 3)
  expect tab.texts(css(".bar span")) == ["Farm's shape", "Slow starters", "Your arrow"]
  expect tab.texts(css(".bar b")) == ["+30°", "+16°", "+30°"]
  expect style_of(tab, "shape") == "left: 50%; width: 32.6%;"
  expect style_of(tab, "delayed") == "left: 82.6%; width: 17.4%;"
  expect tab.attribute(css(".arrow.shape"), "transform") == "rotate(259)"
  expect tab.attribute(css(".wedge"), "d") == "M0 0 V230 A230 230 0 0 1 -115 199 Z"
  expect tab.has_text(css(".moral"), "You went all the way with it.")
}

test "a player who half follows the ridge is told how far" {
  tab = open_walk(7)
  play_hillsides(tab, 0, 2)
  expect tab.texts(css(".bar b")) == ["−18°", "−12°"]
  expect tab.has_text(css(".moral"), "swings 18° anticlockwise")
  expect tab.has_text(css(".moral"), "You went 67% of the way with it.")
  expect tab.attribute(css(".rim"), "d")
    == "M307 399 L421 206 M356 644 L307 399 M421 206 L549 74 M542 497 L356 644 M548 358 L542 497 M549 74 L548 358"
}
