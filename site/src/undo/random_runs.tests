// Whatever else happens in the tab, Undo brings back only what was made on this hillside, and what
// it leaves on show is what's scored.
import random { Rng }
import test_tabs { BrowserTab, css }
import ../playing {
  abandon_drag, drag_on_hill, lock, locked_arrow, offer, open_question, picked, reach_question,
  reading, set_arrows, sketch, take_clues,
}

with test_tabs

// All that the page shows of an answer.
fn answer_on(tab: BrowserTab) -> List<Text> { [reading(tab)] + sketch(tab) + picked(tab) }

type Step = slide | turn | drag | lay | pick | abandon_drag | clue | clock | lock | reload | glance

// Few values are used, so that many steps change nothing.
fn take_step(tab: BrowserTab, step: Step, edit rng: Rng) {
  can_turn = tab.is_enabled("Wind from")
  has_arrow = sketch(tab) != []
  match step {
    :slide => if can_turn { set_arrows(tab, [90 * rng.below(3)]) }
    :turn => if can_turn { tab.click("Turn clockwise") }
    :drag => drag_on_hill(tab, (500, 100), (500, 300 + 100 * rng.below(2)))
    :lay => if has_arrow { tab.type("Lay the edge on turbine", "{1 + rng.below(2)}") }
    :pick => tab.press(["a", "b", "c"][rng.below(3)])
    :abandon_drag => abandon_drag(tab, (500, 100), (800, 300))
    :clue => if offer(tab) is not none { take_clues(tab, 1) }
    :clock => tab.type("Time", "{rng.below(20)}")
    :lock => if can_turn and has_arrow { tab.press_in("Lock in the arrow", "enter") }
    :reload => tab.reload()
    :glance => {
      tab.visit("/?walk=8")
      tab.back()
    }
  }
}

// The model is a list of what the page showed before each step that changed it. A page test is too
// slow for the hundreds of runs that a parameter would bring.
test "Undo retraces any run of moves, and the answer on show is the one that's scored" {
  set_time_limit(120s)
  var rng = random.new(each(1..=6))
  tab = open_question(7, :meadow)
  for _ in 0..2 {
    var earlier = List<List<Text>>()
    for _ in 0..20 {
      (shown, locked) = (answer_on(tab), locked_arrow(tab))
      if rng.below(3) == 0 {
        tab.press("ctrl+z")
        expect answer_on(tab) == (earlier.pop() else shown)
      } else {
        step = Step.all[rng.below(Step.all.size)]
        take_step(tab, step, edit rng)
        reach_question(tab)
        if answer_on(tab) != shown { earlier.push(shown) }
        if step is :reload | :glance or locked_arrow(tab) != locked { earlier.clear() }
      }

      expect tab.is_disabled("Undo") == earlier.is_empty()
    }

    if locked_arrow(tab) is none { lock(tab, 252) }

    // The list of turbines keeps the letters for itself while it has the focus.
    tab.focus("Watch again")
    for key in ["a", "b", "c", "ctrl+z"] { tab.press(key) }
    bearing = tab.value("Wind from")
    expect picked(tab) == ["B"]
    tab.click("Reveal the front")
    expect tab.has_text(css(".verdict"), "You drew {bearing}°") and picked(tab) == ["B"]
    reach_question(tab)
  }
}
