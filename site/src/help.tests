import test_tabs { css, role, wait }
import ./playing { drag_on_hill, edge, lock, open_question, open_walk, picked, turning_count }
import ./rules/hillsides { Hillside }
import ./rules/planting
import ./rules/starts

with test_tabs

test "the help pauses the gust, and gives the scoring" {
  tab = open_walk(7)
  tab.click("Let the wind come")
  wait(2s)
  tab.click("How to play")
  wait(10s)
  expect tab.has_text(role(:dialog), "within 3° earns 70 points, and each further degree costs 2")
  tab.click("Back to the hill")
  expect tab.count(role(:dialog)) == 0 and turning_count(tab) == 2
}

test "the help explains both steps, and lists the letters only once the arrow is locked" {
  tab = open_question(7, :meadow)
  tab.click("How to play")
  expect tab.has_text(role(:dialog), "First draw the arrow and lock it in, which is final.")
  expect not tab.has_text(role(:dialog), "Pick turbine")
  tab.click("Back to the hill")
  lock(tab, 120)
  tab.click("How to play")
  expect tab.has_text(role(:dialog), "Pick turbine C")
}

test "the help teaches the method with a picture, and gives the prices" {
  tab = open_walk(7)
  tab.click("How to play")
  expect tab.has_text(role(:dialog), "The edge runs through the knot and the witness")
  expect tab.name_of(css(".help svg[role='img']")).contains("the knot is 25% of the way along")
  expect tab.has_text(
    role(:dialog),
    "arrivals for 5 points, the string for 10 points, the knot for 15 points",
  )
}

test "a hillside can be played with the keys alone, as the caption prompts" {
  tab = open_walk(7)
  tab.press("b")
  tab.press("p")
  wait(8s)
  expect tab.texts(css(".caption")) == ["Drag an arrow the way the wind went"]
  tab.press_in("Turn clockwise", "enter")
  expect tab.texts(css(".caption")) == ["Lock it in for good to see into the fog"]
  tab.press_in("Lock in the arrow", "enter")
  expect tab.texts(css(".caption")) == ["Slide the edge, and tap the one that wakes next"]
  tab.press("d")
  expect tab.is_disabled("Reveal the front")
  tab.press("c")
  tab.press_in("Reveal the front", "enter")
  tab.press("b")
  expect picked(tab) == ["C"] and tab.is_visible("You drew 1°, which is 109° off")
  expect tab.texts(css(".swatch")) == ["True wind", "Farm's shape", "Your arrow"]
}

// Turbines 3 and 4 start at 1.7 and 1.8 seconds, and 3 stands at (468, 633).
test "the edge can be laid through two turbines without a pointer" {
  tab = open_question(7, :meadow)
  tab.press_in("Turn clockwise", "enter")
  tab.type("Lay the edge on turbine", "3")
  tab.type("Wind from", "258")
  expect edge(tab) == "translate(468 633) rotate(258)"
}

test "wherever a drag can lay the edge on a turbine, the panel can lay the same one" {
  set_time_limit(120s)
  hillside = each(Hillside.meadow, Hillside.spur)
  (tab, farm) = (open_question(3, hillside), planting.plant(3, hillside))
  for i, start in starts.seen_in_order(farm) + starts.hidden_starts(farm) {
    if i == farm.seen.size { tab.click("Lock in the arrow") }
    name = if i < farm.seen.size { "{i + 1}" } else { "{words.letter(i - farm.seen.size)}" }
    (x, y) = (start.turbine.spot.x, start.turbine.spot.y)
    drag_on_hill(tab, (if x < 550 { x + 200 } else { x - 200 }, 200 + 30 * i), (x, y))
    (dragged, bearing) = (edge(tab), tab.value("Wind from"))
    drag_on_hill(tab, (500, 300), (500, 20))
    expect edge(tab) != dragged
    tab.type("Lay the edge on turbine", name)
    if i < farm.seen.size { tab.type("Wind from", bearing) }
    expect edge(tab) == dragged and tab.value("Lay the edge on turbine") == name
  }
}

test "whatever shows under a resting pointer is in the help too" {
  tab = open_question(7, :meadow)
  tab.press("?")
  titled = tab.count(css("[title]"))
  known = ["How to play", "Play"] + Hillside.all.map(hillside => Text(hillside.title))
  for title in known {
    expect tab.count(css(`[title="` + title + `"]`)) == 1 and tab.has_text(role(:dialog), title)
  }

  expect titled == known.size
}

test "a key that's held down does just what one press does" {
  (pressed, held) = (open_question(7, :meadow), open_question(7, :meadow))
  for tab in [pressed, held] { lock(tab, 120) }
  key = each("p", "b", "?")
  pressed.press(key)
  held.key_down(key)
  for _ in 0..each(1, 2) { held.key_repeat(key) }
  held.key_up(key)
  for part in ["[aria-label='Pause']", ".picked", "dialog"] {
    expect held.count(css(part)) == pressed.count(css(part))
  }
}
