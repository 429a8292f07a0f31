// An answer comes in two steps. The arrow is locked before anything of the hidden turbines shows.
import random { Rng }
import test_tabs { BrowserTab, css, wait }
import ./playing {
  abandon_drag, drag_on_hill, lock, locked_arrow, open_question, open_walk, pick_and_reveal, picked,
  play_hillsides, reach_question, saves_of, turning_count, wake_cached_page, watch,
}

with test_tabs

// An arrow from the farm's middle to theirs would be from 173° here, and the wind is from 177°.
test "no hidden turbine shows while the arrow can still be drawn" {
  tab = open_question(7, :spur)
  expect not tab.is_disabled("Wind from")
  expect tab.count(css(".turbine")) == 6 and tab.count(css(".hidden-label")) == 0
}

fn edge_list(tab: BrowserTab) -> Text { tab.texts(css("option")).join(" ") }

test "the page asks for the arrow alone, and for the pick once that's locked" {
  tab = open_walk(7)
  watch(tab)
  expect tab.count(css(".turbine")) == 8 and tab.count(css(".seen-label .time")) == 8
  expect not shows_a_letter(tab) and tab.is_disabled("Lock in the arrow")
  expect tab.has_text(css(".warning"), "Locking is final")
  tab.press("b")
  tab.type("Wind from", "120")
  tab.press("b")
  expect tab.is_enabled("Lock in the arrow") and edge_list(tab) == "None 1 2 3 4 5 6 7 8"

  tab.click("Lock in the arrow")
  expect tab.texts(css(".hidden-label .letter")) == ["A", "B", "C"] and picked(tab) == []
  expect tab.count(css(".fogbound")) == 3 and tab.count(css(".looming .turning")) == 0
  expect edge_list(tab) == "None 1 2 3 4 5 6 7 8 A B C"
  expect tab.texts(css(".total")) == ["0 points"] and tab.count(css(".verdict, .paint, .fan")) == 0
  expect tab.is_disabled("Reveal the front")
  tab.click("Turbine A")
  tab.click("Turbine C")
  tab.click("Reveal the front")
  expect tab.texts(css(".verdict dt"))
    == ["You drew 120°, which is 132° off", "B woke first, and you said C"]
}

test "an arrow that's locked 4° out earns 98 with the right pick, and the next hillside starts afresh" {
  set_time_limit(120s)
  tab = open_walk(7)
  for i, (wind, letter) in [(252, "B"), (14, "C"), (283, "B"), (229, "C"), (177, "C")] {
    if i > 0 { tab.click("Next hillside") }
    expect tab.is_visible("Let the wind come") and tab.count(css(".sketch, .looming")) == 0
    reach_question(tab)
    expect tab.is_visible("No arrow yet") and locked_arrow(tab) is none and not shows_a_letter(tab)
    lock(tab, wind + 4)
    pick_and_reveal(tab, letter)
  }

  expect tab.texts(css(".progress li")) == ["98", "98", "98", "98", "98"]
}

fn expect_locked(tab: BrowserTab, bearing: Int, pick: List<Text>) {
  expect locked_arrow(tab) == bearing and tab.is_disabled("Wind from") and picked(tab) == pick
}

test "the lock and the pick outlast watching again, a reload, a link and Back" {
  tab = open_question(7, :meadow)
  lock(tab, 120)
  tab.click("Turbine B")
  tab.click("Watch again")
  expect turning_count(tab) == 0
  expect_locked(tab, 120, ["B"])
  wait(10s)
  expect turning_count(tab) == 8
  expect_locked(tab, 120, ["B"])
  tab.reload()
  expect_locked(tab, 120, ["B"])
  tab.visit("/?walk=8")
  expect tab.is_visible("Let the wind come") and tab.count(css(".sketch, .looming")) == 0
  tab.back()
  expect_locked(tab, 120, ["B"])
}

// How far the earlier page had got with an arrow from 200° before it was woken.
type Progress = turn | lock | pick | reveal_front

test "a page that was left before the lock can't lock another arrow" {
  tab = open_question(7, :meadow)
  tab.type("Wind from", "120")
  tab.reload()
  expect tab.value("Wind from") == "120" and tab.is_enabled("Wind from") and not shows_a_letter(tab)
  earlier = saves_of(tab)
  lock(tab, 130)
  tab.click("Turbine B")

  steps = Progress.all[..=Int(each(Progress.all))]
  wake_cached_page(tab, earlier, () => {
    for step in steps[..steps.size - 1] { try_for_200(tab, step) }
  })

  try_for_200(tab, steps[steps.size - 1])
  expect_locked(tab, 130, ["B"])
  tab.click("Reveal the front")
  expect tab.is_visible("You drew 130°, which is 122° off")
}

fn try_for_200(tab: BrowserTab, step: Progress) {
  match step {
    :turn => tab.type("Wind from", "200")
    :lock => tab.click("Lock in the arrow")
    :pick => tab.click("Turbine A")
    :reveal_front => tab.click("Reveal the front")
  }
}

test "an arrow can be locked on a cached page, though another walk has been played since" {
  tab = open_question(7, :meadow)
  tab.type("Wind from", "120")
  earlier = saves_of(tab)
  tab.visit("/?walk=8")
  play_hillsides(tab, 0, 0)
  tab.back()
  wake_cached_page(tab, earlier, () => tab.type("Wind from", "130"))
  tab.click("Lock in the arrow")
  expect_locked(tab, 130, [])
}

test "an arrow stays locked when nothing can be saved" {
  tab = open_question(7, :meadow)
  tab.set_storage_full(true)
  lock(tab, 120)
  tab.click("Turbine B")
  expect_locked(tab, 120, ["B"])
}

type Step =
  | slide
  | turn
  | drag
  | abandon_drag
  | pick
  | watch_again
  | go_on
  | reload
  | glance_at_link

fn click_if_enabled(tab: BrowserTab, target: Str) {
  if not tab.is_disabled(target) { tab.click(target) }
}

fn take_step(tab: BrowserTab, step: Step, edit rng: Rng) {
  (x, y) = (200 + rng.below(600), 150 + rng.below(400))
  match step {
    :slide => if not tab.is_disabled("Wind from") { tab.type("Wind from", "{rng.below(360)}") }
    :turn => click_if_enabled(tab, "Turn clockwise")
    :drag => drag_on_hill(tab, (500, 100), (x, y))
    :abandon_drag => abandon_drag(tab, (500, 100), (x, y))
    :pick => tab.press(["a", "b", "c"][rng.below(3)])
    :watch_again => tab.click("Watch again")
    :go_on => click_if_enabled(tab, css(".panel .primary"))
    :reload => tab.reload()
    :glance_at_link => {
      tab.visit("/?walk=8")
      tab.back()
    }
  }
}

// A hidden turbine is the only thing on the page that goes by a letter.
fn shows_a_letter(tab: BrowserTab) -> Bool {
  tab.texts(css("text, b, span")).has("A") or tab.count(css("option[value='A']")) > 0
}

// Each outing takes random steps until the front is revealed. A page test is too slow for the
// hundreds of runs that a parameter would bring.
test "the arrow that's scored is the one that was drawn when a hidden turbine first showed" {
  set_time_limit(120s)
  var rng = random.new(each(1..=8))
  tab = open_question(7, :meadow)
  var drawn: Text? = none
  while tab.count(css(".verdict")) == 0 {
    reach_question(tab)
    if drawn is none and (shows_a_letter(tab) or tab.count(css(".turbine")) > 8) {
      drawn = tab.value("Wind from")
    }

    if drawn is some(bearing) { expect tab.value("Wind from") == bearing }
    take_step(tab, Step.all[rng.below(Step.all.size)], edit rng)
  }

  expect tab.has_text(css(".verdict"), "You drew {drawn else "nothing"}°")
}
