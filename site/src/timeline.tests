import test_tabs { css, wait }
import ./playing { open_walk, turning_count, watch }

with test_tabs

test "nothing stirs until the wind is let in, and then the turbines start one after another" {
  tab = open_walk(7)
  wait(5s)
  expect turning_count(tab) == 0 and tab.is_visible("Calm") and tab.is_disabled("Time")
  tab.click("Let the wind come")
  wait(1.4s)
  expect turning_count(tab) == 0
  wait(1s)
  expect turning_count(tab) == 2 and tab.is_visible("2 of 8 turning")
  expect tab.texts(css(".mark")) == ["1", "2"]
  wait(10s)
  expect turning_count(tab) == 8 and tab.texts(css(".clock")) == ["4.4 s"]
}

test "each turbine is labelled with its place in the order and its start" {
  tab = open_walk(7)
  watch(tab)
  expect tab.texts(css(".seen-label .time text"))
    == ["0.0 s", "0.2 s", "1.7 s", "1.8 s", "2.6 s", "3.0 s", "3.8 s", "4.1 s"]
  for i, place in [
    "191 353", "271 533", "468 633", "438 488", "431 198", "554 452", "567 215", "701 503",
  ] {
    expect tab.texts(css(".seen-label[transform='translate({place})'] .order")) == ["{i + 1}"]
  }
}

// The slider runs from −1.5 to 4.4 seconds, and the fifth start is at 2.596.
test "a start is marked at its time along the slider" {
  tab = open_walk(7)
  watch(tab)
  expect tab.attribute("Time", "min") == "-15" and tab.attribute("Time", "max") == "44"
  expect (tab.attribute(css(".mark", text: "1"), "style") else "").contains("left: 25.42%")
  expect (tab.attribute(css(".mark", text: "5"), "style") else "").contains("left: 69.43%")
}

test "the gust can be paused, dragged back and played on" {
  tab = open_walk(7)
  tab.click("Let the wind come")
  wait(4s)
  tab.click("Pause")
  wait(5s)
  expect turning_count(tab) == 4
  tab.type("Time", "1")
  expect turning_count(tab) == 1 and tab.texts(css(".clock")) == ["0.1 s"]
  tab.click("Play")
  wait(500ms)
  expect turning_count(tab) == 2
}

test "the gust waits while the tab is hidden" {
  tab = open_walk(7)
  tab.click("Let the wind come")
  wait(2s)
  tab.hide()
  wait(1m)
  tab.show()
  wait(200ms)
  expect turning_count(tab) == 2
}

test "dragging the clock to its end goes straight on to the answer" {
  tab = open_walk(7)
  tab.click("Let the wind come")
  tab.type("Time", "44")
  expect turning_count(tab) == 8 and tab.is_visible("Draw the wind")
}

test "watching again starts from the calm, and keeps the answer so far" {
  tab = open_walk(7)
  watch(tab)
  tab.type("Wind from", "200")
  tab.type("Time", "20")
  tab.click("Watch again")
  expect turning_count(tab) == 0 and tab.count(css(".mark")) == 8
  wait(10s)
  expect turning_count(tab) == 8 and tab.value("Wind from") == "200"
}
