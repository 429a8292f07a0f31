import test_tabs { css, open_tab, wait }
import ./playing {
  answer, lock, open_walk, play_hillsides, reach_question, skip_gust, turning_count, watch,
}
import ./rules/planting

with test_tabs

test "the first screen has a still farm, and the delay for each size" {
  tab = open_tab("/?walk=7")
  expect tab.texts(css("h2")) == ["Open Meadow"]
  expect tab.texts(css(".delays li")) == ["Light +0.0 s", "Medium +0.5 s", "Heavy +1.2 s"]
  expect tab.count(css(".turbine")) == 8 and tab.count(css(".turning")) == 0
  for turbine in planting.plant(7, :meadow).seen {
    place = "translate({turbine.spot.x} {turbine.spot.y})"
    expect tab.count(css(".turbine[transform='{place}']")) == 1
  }
}

test "a heavy turbine shows its delay, and starts after a lighter one that's downwind of it" {
  tab = open_walk(7)
  play_hillsides(tab, 0, 0)
  tab.click("Next hillside")
  watch(tab)
  expect tab.texts(css(".seen-label .time text"))
    == ["0.0 s", "0.3 s", "0.9 s", "1.7 s", "2.0 s", "2.2 s", "2.6 s", "4.7 s"]
  expect tab.texts(css(".seen-label .delay")) == ["+1.2", "+1.2", "+0.5", "+0.5", "+1.2"]
  expect tab.texts(css(".seen-label[transform='translate(748 95)'] text")) == ["2", "0.3 s", "+1.2"]
  lock(tab, 14)
  expect tab.texts(css(".hidden-label .delay")) == ["+0.5", "+1.2"]
  expect tab.texts(css(".choices small")) == ["+0.5 s", "+0.0 s", "+1.2 s"]
}

test "the next hillside starts afresh" {
  tab = open_walk(7)
  play_hillsides(tab, 0, 0)
  tab.click("Next hillside")
  wait(5s)
  expect tab.is_visible("Hillside 2 of 5") and turning_count(tab) == 0
  expect tab.count(css(".paint, .fan, .sketch, .hidden-label, .mark")) == 0
  watch(tab)
  expect tab.is_visible("No arrow yet") and tab.count(css(".picked")) == 0
}

test "a walk adds up, and looking back at a hillside changes nothing" {
  tab = open_walk(7)
  play_hillsides(tab, 0, 4)
  tab.click("See how you did")
  expect tab.texts(css("h2")) == ["Kite flyer"]
    and tab.texts(css(".final")) == ["328 of 500 points"]
  expect tab.texts(css(".legs small")) == [
    "You −8°, shape +3°, right pick",
    "You −18°, shape +5°, wrong pick",
    "You −12°, shape −18°, right pick",
    "You +30°, shape +30°, wrong pick",
    "You +1°, shape +48°, right pick",
  ]
  dial = "[aria-label='Replay Two Pastures']"
  expect tab.attribute(css("{dial} g"), "transform") == "rotate(229)"
  expect tab.attribute(css("{dial} .yours"), "transform") == "rotate(30) scale(0.75)"
  expect tab.attribute(css("{dial} .slice"), "d") == "M0 0 V19 A19 19 0 0 1 -9 16 Z"
  tab.click("Replay The Long Ridge")
  expect tab.attribute(css(".paint"), "transform") == "rotate(283)"
  expect tab.attribute(css(".arrow.yours"), "transform") == "rotate(271)"
  expect tab.texts(css(".legs strong")) == ["90", "40", "82", "16", "100"]
  expect tab.texts(css(".progress li")) == ["90", "40", "82", "16", "100"]
  expect tab.texts(css(".total")) == ["328 points"]

  tab.click("Take a new walk")
  expect tab.texts(css(".total")) == ["0 points"] and tab.is_visible("Hillside 1 of 5")
  expect tab.address().starts_with("/?walk=") and tab.address() != "/?walk=7"
}

test "a double click reveals the front once, and stays on its replay" {
  tab = open_walk(7)
  watch(tab)
  lock(tab, 252)
  tab.click("Turbine B")
  tab.double_click("Reveal the front")
  expect tab.texts(css(".progress li")) == ["100", "·", "·", "·", "·"]
  expect tab.is_visible("Next hillside")
}

test "on a phone nothing overflows, and the hillside comes into view for the replay" {
  tab = open_walk(7)
  tab.resize(360, 640)
  play_hillsides(tab, 0, 4)
  expect tab.bounding_box(css("#farm")).y >= 0.0
  expect not tab.overflows_horizontally(css("html"))
  tab.click("See how you did")
  expect not tab.overflows_horizontally(css("html"))
}

test "on a phone the replay comes into view, even if the gust was being watched again" {
  tab = open_walk(7)
  tab.resize(360, 640)
  skip_gust(tab)
  tab.click("Watch again")
  answer(tab, 244, "B")
  expect tab.bounding_box(css("#farm")).y >= 0.0
}

// Each button that sets something off on the hillside, with the last hillside to answer before it.
const cues = [
  ("Watch again", 0), ("Lock in the arrow", 0), ("Reveal the front", 0), ("Next hillside", 0),
  ("Replay Old Iron", 4), ("Replay The Liar's Spur", 4), ("Take a new walk", 4),
]

test "on a phone, whatever a button sets off is in view, whether or not the clock was running" {
  set_time_limit(120s)
  ((button, last), is_running) = (each(cues), each(true, false))
  tab = open_walk(7)
  tab.resize(360, 480)
  play_hillsides(tab, 0, last)
  if last == 4 {
    tab.click("See how you did")
  } else if button != "Next hillside" {
    reach_question(tab)
    tab.type("Wind from", "14")
    if button != "Lock in the arrow" {
      tab.click("Lock in the arrow")
      tab.click("Turbine C")
    }
  }

  if (tab.count(css("[aria-label='Pause']")) == 1) != is_running { tab.press("p") }
  tab.scroll_by(css("h2"), 0.0, 300.0)
  expect tab.bounding_box(css("#farm")).y < 0.0
  tab.click(button)
  expect tab.bounding_box(css("#farm")).y >= 0.0
}

test "no run of clicks, keys and reloads breaks the page" {
  set_time_limit(120s)
  tab = open_walk(7)
  play_hillsides(tab, 0, each(0, 2, 4))
  tab.run_random_steps(60)
}
