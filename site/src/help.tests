import test_tabs { css, role, wait }
import ./playing { open_question, open_walk, turning_count }

with test_tabs

test "the help pauses the gust, and gives the scoring" {
  tab = open_walk(7)
  tab.click("Let the wind come")
  wait(2s)
  tab.click("How to play")
  wait(10s)
  expect tab.has_text(role(:dialog), "within 3° earns 70 points, and each further degree costs 2")
  tab.click("Back to the hill")
  expect tab.count(role(:dialog)) == 0 and turning_count(tab) == 2
}

test "a hillside can be played with the keys alone, as the caption prompts" {
  tab = open_walk(7)
  tab.press("b")
  tab.press("p")
  wait(8s)
  expect tab.texts(css(".caption")) == ["Drag an arrow the way the wind went"]
  tab.press_in("Turn clockwise", "enter")
  expect tab.texts(css(".caption")) == ["Now tap the turbine in the fog that wakes next"]
  tab.press("d")
  expect tab.is_disabled("Reveal the front")
  tab.press("c")
  tab.press_in("Reveal the front", "enter")
  tab.press("b")
  expect tab.texts(css(".picked .letter")) == ["C"]
    and tab.is_visible("You drew 1°, which is 109° off")
  expect tab.texts(css(".swatch")) == ["True wind", "Farm's shape", "Your arrow"]
}

// Turbines 3 and 4 start at 1.7 and 1.8 seconds, and 3 stands at (468, 633).
test "the help's trick can be done without a pointer" {
  tab = open_question(7, :meadow)
  tab.press_in("Turn clockwise", "enter")
  tab.type("Lay the edge on turbine", "3")
  tab.type("Wind from", "258")
  expect tab.attribute(css(".sketch"), "transform") == "translate(468 633) rotate(258)"
}
