// However a player moves between walks in one tab, each shows just the answers that it was given,
// including one that's half made.
import random { Rng }
import test_tabs { BrowserTab, css, open_tab }
import ./playing {
  Saves, answer_on_cached_page, lock, locked_arrow, pick_and_reveal, picked, reach_question,
  saves_of,
}
import ./rules/hillsides { Hillside }
import ./rules/planting
import ./rules/score { Guess }
import ./words

with test_tabs

// There are few walks, so that one is often left and come back to.
type Link = Int where 1 <= it <= 3
type Step = stay | reload | follow_link | glance_at_link | wake_earlier_page

fn expect_points(tab: BrowserTab, number: Link, guesses: [Guess]) {
  var expected = List.filled(5, Text("·"))
  for i, guess in guesses {
    expected[i] = "{score.judge(planting.plant(number, Hillside.all[i]), guess, []).points()}"
  }

  expect tab.texts(css(".progress li")) == expected
}

// What the hillside shows of an answer that hasn't been handed in.
fn draft_on(tab: BrowserTab) -> List<Text> {
  if tab.count(css(".paint")) > 0 { return [] }
  tab.texts(css(".done :is(h3, .reading)")) + picked(tab)
}

fn fiddle(tab: BrowserTab, edit rng: Rng) {
  reach_question(tab)
  match rng.below(3) {
    _ if locked_arrow(tab) is not none => tab.press(words.letter(rng.below(3)).lower_ascii())
    0 => tab.type("Wind from", "{rng.below(360)}")
    1 => tab.click("Turn clockwise")
    else => lock(tab, rng.below(360))
  }
}

// Each outing is a dozen random steps, with an answer after each. A page test is too slow for the
// hundreds of runs that a parameter would bring.
test "no way of moving between walks loses or changes an answer" {
  set_time_limit(120s)
  var rng = random.new(each(1..=8))
  tab = open_tab("/?walk=1")
  var number: Link = 1
  var given = Map<Link, List<Guess>>()
  var history: List<(Saves, Map<Link, List<Guess>>)> = [(saves_of(tab), given)]
  var drafts = Map<Link, List<Text>>()
  for _ in 0..12 {
    if (given.get(number)?.size else 0) < 5 and rng.below(3) > 0 {
      for _ in 0..=rng.below(3) { fiddle(tab, edit rng) }
      drafts[number] = draft_on(tab)
      expect not draft_on(tab).is_empty()
    }

    step = Step.all[rng.below(Step.all.size)]
    match step {
      :stay | :wake_earlier_page => {}
      :reload => tab.reload()
      :follow_link => {
        number = 1 + rng.below(3)
        tab.visit("/?walk={number}")
      }
      :glance_at_link => {
        tab.visit("/?walk={1 + rng.below(3)}&from=friend")
        tab.back()
      }
    }

    var guesses: List<Guess> = given.get(number) else []
    expect_points(tab, number, guesses)
    expect draft_on(tab) == (drafts.get(number) else [])
    if guesses.size == 5 { continue }
    locked = locked_arrow(tab)
    var guess = Guess { bearing: locked else rng.below(360), pick: rng.below(3) }
    if step == :wake_earlier_page {
      (saves, given_then) = history[rng.below(history.size)]
      guess.bearing = answer_on_cached_page(tab, saves, rng.below(360), words.letter(guess.pick))

      // That page may have been on a hillside that has since been answered, or locked.
      is_open = locked is none or locked == guess.bearing
      if is_open and (given_then.get(number) else []) == guesses { guesses.push(guess) }
    } else {
      reach_question(tab)
      if locked is none { lock(tab, guess.bearing) }
      pick_and_reveal(tab, words.letter(guess.pick))
      guesses.push(guess)
    }

    if guesses != (given.get(number) else []) { drafts[number] = [] }
    given[number] = guesses
    history.push((saves_of(tab), given))
  }

  for link, guesses in given {
    tab.visit("/?walk={link}")
    expect_points(tab, link, guesses)
  }
}
