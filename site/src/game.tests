import test_tabs { BrowserTab, css, open_blank_tab, open_tab }
import ./playing {
  answer, answer_on_cached_page, lock, open_question, open_walk, picked, play_hillsides, reading,
  saves_of, skip_gust, take_clues, watch,
}

with test_tabs

test "a reload keeps the answers, and doesn't offer a revealed hillside again" {
  tab = open_walk(7)
  play_hillsides(tab, 0, 1)
  if each(true, false) { tab.reload() } else { tab.visit("/") }
  expect tab.is_visible("Hillside 3 of 5") and tab.texts(css(".total")) == ["130 points"]
  play_hillsides(tab, 2, 4)
  tab.reload()
  expect tab.texts(css(".final")) == ["328 of 500 points"]
}

test "a reload keeps an answer that's half made" {
  tab = open_walk(7)
  skip_gust(tab)
  lock(tab, 244)
  tab.click("Turbine B")
  tab.reload()
  expect reading(tab) == "From the south-west, 244°"
  expect picked(tab) == ["B"] and tab.count(css(".looming .turning")) == 0
  tab.click("Reveal the front")
  expect tab.texts(css(".total")) == ["90 points"]
}

test "a link to another walk starts that one" {
  tab = open_walk(7)
  play_hillsides(tab, 0, 0)
  tab.visit("/?walk=8")
  expect tab.is_visible("Hillside 1 of 5") and tab.texts(css(".total")) == ["0 points"]
}

test "a walk keeps its answers while another is played in the same tab" {
  tab = open_walk(7)
  play_hillsides(tab, 0, 2)
  tab.visit("/?walk=8")
  play_hillsides(tab, 0, 0)
  tab.back()
  expect tab.texts(css(".progress li")) == ["90", "40", "82", "·", "·"]
}

test "a walk that was chosen at random is still there after a reload, or a look at another" {
  tab = open_tab("/")
  skip_gust(tab)
  starts = tab.texts(css(".seen-label .time"))
  if each(true, false) {
    tab.reload()
  } else {
    tab.visit("/?walk=7")
    play_hillsides(tab, 0, 0)
    tab.back()
  }

  skip_gust(tab)
  expect tab.texts(css(".seen-label .time")) == starts
}

test "a page that Back wakes from the browser's cache can't replace later answers" {
  tab = open_walk(7)
  play_hillsides(tab, 0, 0)
  earlier = saves_of(tab)
  tab.click("Next hillside")
  play_hillsides(tab, 1, 2)
  answer_on_cached_page(tab, earlier, 14, "C")
  if each(true, false) { tab.reload() }
  expect tab.texts(css(".progress li")) == ["90", "40", "82", "·", "·"]
  expect tab.is_visible("Hillside 4 of 5")
}

test "an answer is replayed on a cached page, though another walk has been played since" {
  tab = open_walk(7)
  earlier = saves_of(tab)
  tab.visit("/?walk=8")
  play_hillsides(tab, 0, 0)
  tab.back()
  answer_on_cached_page(tab, earlier, 244, "B")
  expect tab.texts(css(".verdict dd")) == ["60 / 70", "30 / 30"]
}

test "the last answer on a cached page is replayed before the summary" {
  tab = open_question(7, :spur)
  earlier = saves_of(tab)
  take_clues(tab, 1)
  answer_on_cached_page(tab, earlier, 177, "C")
  expect tab.texts(css(".verdict dd")) == ["70 / 70", "−5", "30 / 30"]
  expect tab.is_visible("See how you did")
}

// Before there was a logbook, a tab saved just one walk, under another name.
type Save = logbook | single_walk

fn open_with_save(address: Str, save: Save, text: Str) -> BrowserTab {
  tab = open_blank_tab()
  match save {
    :logbook => tab.store(:tab, "logbook", `{"latest":7,"walks":[[7,` + text + "]]}")
    :single_walk => tab.store(:tab, "walk", text)
  }

  tab.visit(address)
  tab
}

test "a broken link or a damaged save still gives a game" {
  damaged = each("nonsense", `{"number":7,"guesses":[{"bearing":999,"pick":0}]}`)
  tab = open_with_save("/?walk={each("0", "10000", "gale", "")}", each(Save.all), damaged)
  expect tab.is_visible("Hillside 1 of 5") and tab.count(css(".turbine")) == 8
}

fn saved_walk_7(guess: Str, count: Int) -> Text {
  `{"number":7,"guesses":[` + List.filled(count, Text(guess)).join(",") + "]}"
}

test "a save with an answer for each hillside is taken up, and one with more is dropped" {
  (address, save) = (each("/?walk=7", "/"), each(Save.all))
  whole = open_with_save(address, save, saved_walk_7(`{"bearing":252,"pick":1}`, 5))
  expect whole.texts(css(".progress li")) == ["100", "0", "44", "30", "0"]
  overlong = open_with_save(address, save, saved_walk_7(`{"bearing":252,"pick":1}`, 6))
  expect overlong.is_visible("Hillside 1 of 5") and overlong.texts(css(".total")) == ["0 points"]
}

test "a half-made answer from before there was a lock comes back as an unlocked arrow with no pick" {
  tab = open_blank_tab()
  walks = `"walks":[[7,` + saved_walk_7(`{"bearing":252,"pick":1}`, 1) + "]]"
  tab.store(:tab, "logbook", `{"latest":7,"drafts":[[7,{"arrow":20,"pick":2}]],` + walks + "}")
  tab.visit("/")
  expect tab.is_visible("Hillside 2 of 5") and tab.texts(css(".total")) == ["100 points"]
  expect tab.value("Wind from") == "20" and tab.is_enabled("Wind from")
  expect tab.count(css(".hidden-label")) == 0
  tab.click("Lock in the arrow")
  expect tab.count(css(".hidden-label")) == 3 and tab.count(css(".picked")) == 0
}

test "a saved pick of a turbine that isn't there is just a wrong pick" {
  tab = open_with_save("/?walk=7", each(Save.all), saved_walk_7(`{"bearing":252,"pick":3}`, 5))
  tab.click("Replay Open Meadow")
  expect tab.texts(css(".progress li"))[0] == "70" and tab.count(css(".picked")) == 0
}

test "the game goes on when nothing can be saved" {
  tab = open_walk(7)
  tab.set_storage_full(true)
  play_hillsides(tab, 0, 1)
  expect tab.texts(css(".total")) == ["130 points"]
}

test "two tabs keep their own walks, and share the better total" {
  (first, second) = (open_walk(7), open_walk(7))
  play_hillsides(first, 0, 3)
  play_hillsides(second, 0, 4)
  second.click("See how you did")
  expect second.has_text(css(".best"), "That's your best yet.")
  first.click("Next hillside")
  watch(first)
  answer(first, 0, "A")
  first.click("See how you did")
  expect first.texts(css(".final")) == ["228 of 500 points"]
  expect first.has_text(css(".best"), "Your best is 328.")
}

test "a challenge has the score and a link to the same walk" {
  tab = open_walk(7)
  play_hillsides(tab, 0, 4)
  tab.click("See how you did")
  tab.click("Challenge a friend")
  lines = (tab.copied() else "").lines()
  expect lines[1] == "90 + 40 + 82 + 16 + 100 = 328"
  expect lines[2].starts_with("http") and lines[2].ends_with("/?walk=7")
}
