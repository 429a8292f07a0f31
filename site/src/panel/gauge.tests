import test_tabs { BrowserTab, css }
import ../playing { answer, open_walk, watch }

with test_tabs

fn style_of(tab: BrowserTab, bar: Str) -> Text {
  tab.attribute(css(".bar.{bar} i"), "style") else ""
}

test "a round farm pulls little, and isn't blamed for a wide miss" {
  tab = open_walk(7)
  watch(tab)
  expect tab.count(css(".fan")) == 0
  answer(tab, 237, "B")
  expect tab.texts(css(".bar span")) == ["Farm's shape", "Your arrow"]
  expect tab.texts(css(".bar b")) == ["+3°", "−15°"]
  expect style_of(tab, "shape") == "left: 50%; width: 5%;"
  expect style_of(tab, "yours") == "left: 25%; width: 25%;"
  expect tab.has_text(css(".moral"), "swings 3° clockwise")
  expect tab.has_text(css(".moral"), "That doesn't explain your miss.")
  expect tab.attribute(css(".pivot"), "transform") == "translate(452 421)"
  expect tab.attribute(css(".arrow.wind"), "transform") == "rotate(252)"
  expect tab.attribute(css(".arrow.shape"), "transform") == "rotate(255)"
  expect tab.attribute(css(".arrow.yours"), "transform") == "rotate(237)"
}
