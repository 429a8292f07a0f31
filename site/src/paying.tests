// Each clue that was seen before answering is paid for exactly once, whatever is done in the tab.
import random { Rng }
import test_tabs { BrowserTab, css, open_blank_tab, wait }
import ./playing {
  Saves, answer, answer_on_cached_page, clues_shown, lock, locked_arrow, offer, open_question,
  open_walk, pick_and_reveal, play_hillsides, reach_question, saves_of, take_clues,
  wake_cached_page,
}

with test_tabs

fn expect_string_alone(tab: BrowserTab) {
  expect clues_shown(tab) == ["The string"] and offer(tab) == "The knot, 15 points"
}

test "a clue outlasts watching again, a reload, a link and Back, and a page from before it pays" {
  tab = open_question(7, :meadow)
  earlier = saves_of(tab)
  take_clues(tab, 1)
  tab.click("Watch again")
  expect_string_alone(tab)
  wait(10s)
  tab.reload()
  expect_string_alone(tab)
  tab.visit("/?walk=8")
  reach_question(tab)
  expect clues_shown(tab) == [] and offer(tab) == "The string, 10 points"
  tab.back()
  expect_string_alone(tab)
  expect tab.is_visible("No arrow yet")

  // That page hears of the clue as its arrow is drawn, or else not until the reveal.
  if each(true, false) {
    wake_cached_page(tab, earlier, () => reach_question(tab))
    answer(tab, 252, "B")
  } else {
    answer_on_cached_page(tab, earlier, 252, "B")
  }

  expect tab.texts(css(".verdict dd")) == ["70 / 70", "−10", "30 / 30"]
  expect tab.texts(css(".total")) == ["90 points"]
}

test "a page from before a clue can't buy it again, or buy the next by mistake" {
  tab = open_question(7, :meadow)
  earlier = saves_of(tab)
  take_clues(tab, 1)
  wake_cached_page(tab, earlier, () => reach_question(tab))
  take_clues(tab, 1)
  expect_string_alone(tab)
}

test "a page from before the lock gets no clue, and is charged for none" {
  tab = open_question(7, :meadow)
  earlier = saves_of(tab)
  lock(tab, 252)
  wake_cached_page(tab, earlier, () => reach_question(tab))
  take_clues(tab, 1)
  expect clues_shown(tab) == [] and locked_arrow(tab) == 252
  pick_and_reveal(tab, "B")
  expect tab.texts(css(".total")) == ["100 points"]
}

test "a clue can be taken on a cached page, though another walk has been played since" {
  tab = open_question(7, :meadow)
  earlier = saves_of(tab)
  tab.visit("/?walk=8")
  play_hillsides(tab, 0, 0)
  tab.back()
  wake_cached_page(tab, earlier, () => reach_question(tab))
  take_clues(tab, 1)
  expect_string_alone(tab)
}

test "a clue is shown and paid for when nothing can be saved" {
  tab = open_question(7, :meadow)
  tab.set_storage_full(true)
  take_clues(tab, 1)
  expect_string_alone(tab)
  answer(tab, 252, "B")
  expect tab.texts(css(".total")) == ["90 points"]
}

test "the summary, the rank, the best and the challenge all count the clues" {
  set_time_limit(120s)
  tab = open_walk(7)
  for (count, bearing, letter) in [
    (2, 222, "B"), (1, 24, "C"), (0, 283, "B"), (0, 229, "C"), (3, 177, "C"),
  ] {
    reach_question(tab)
    take_clues(tab, count)
    answer(tab, bearing, letter)
  }

  tab.click("See how you did")
  if each(true, false) { tab.reload() }
  expect tab.texts(css(".legs strong")) == ["30", "81", "100", "100", "70"]
  expect tab.texts(css(".clue-count"))
    == ["With 2 clues", "With 1 clue", "With no clues", "With no clues", "With 3 clues"]
  expect tab.texts(css(".final")) == ["381 of 500 points"]
    and tab.texts(css("h2")) == ["Old miller"]
  expect tab.stored(:local, "best") == "381"
  tab.click("Challenge a friend")
  lines = (tab.copied() else "").lines()
  expect lines[1..3] == ["30 + 81 + 100 + 100 + 70 = 381", "6 clues taken"]
  expect lines.size == 4 and lines[3].ends_with("/?walk=7")
}

test "an answer and a lock from before there were clues come back with none" {
  tab = open_blank_tab()
  walks = `"walks":[[7,{"number":7,"guesses":[{"bearing":244,"pick":1}]}]]`
  drafts = `"drafts":[[7,{"arrow":14,"is_locked":true}]]`
  tab.store(:tab, "logbook", "\{{walks},{drafts}," + `"latest":7}`)
  tab.visit("/")
  expect locked_arrow(tab) == 14 and clues_shown(tab) == [] and offer(tab) is none
  pick_and_reveal(tab, "C")
  expect tab.texts(css(".progress li")) == ["90", "100", "·", "·", "·"]
}

type Step = take_clue | aim | go_on | watch_again | reload | glance_at_link | wake_earlier_page

// Old Iron's wind is from 14°, and C wakes first, so this only ever gives the right answer.
fn take_step(tab: BrowserTab, step: Step, history: [Saves], edit rng: Rng) {
  match step {
    :take_clue => if offer(tab) is not none { take_clues(tab, 1) }
    :aim => if tab.is_enabled("Wind from") { tab.type("Wind from", "{12 + rng.below(5)}") }
    :go_on => {
      tab.press("c")
      if tab.is_enabled(css(".panel .primary")) { tab.click(css(".panel .primary")) }
    }
    :watch_again => tab.click("Watch again")
    :reload => tab.reload()
    :glance_at_link => {
      tab.visit("/?walk=8")
      reach_question(tab)
      if offer(tab) is not none { take_clues(tab, 1) }
      tab.back()
    }
    :wake_earlier_page => wake_cached_page(tab, history[rng.below(history.size)], () => {})
  }
}

// Each outing takes random steps until the front is revealed. A page test is too slow for the
// hundreds of runs that a parameter would bring.
test "the clues that are paid for are just those that were ever on the page" {
  set_time_limit(120s)
  var rng = random.new(each(1..=8))
  tab = open_question(7, :iron)
  var history = List<Saves>(), seen = Set<Text>()
  while tab.count(css(".verdict")) == 0 {
    reach_question(tab)
    history.push(saves_of(tab))
    take_step(tab, Step.all[rng.below(Step.all.size)], history, edit rng)
    for title in clues_shown(tab) { seen.add(title) }
  }

  tab.reload()
  expect tab.texts(css(".progress li"))[1] == ["100", "95", "85", "70"][seen.size]
}
