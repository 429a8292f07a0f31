// Undo on a page that Back has woken, when the tab has saved something since it was left.
import test_tabs { BrowserTab }
import ../playing {
  abandon_drag, answer, drag_on_hill, lock, open_question, picked, reach_question, reading,
  saves_of, set_arrows, wake_cached_page,
}

with test_tabs

// The page that's woken has arrows from 100° and 120° on Open Meadow, and could undo both.
fn wake_after(tab: BrowserTab, later_steps: fn()) {
  earlier = saves_of(tab)
  later_steps()
  wake_cached_page(tab, earlier, () => {
    reach_question(tab)
    set_arrows(tab, [100, 120])
  })
}

type Stale = undo | turn | drag | abandoned_drag

test "a page that Back wakes brings no arrow to the next hillside" {
  set_time_limit(120s)
  tab = open_question(7, :meadow)
  wake_after(tab, () => {
    answer(tab, 252, "B")
    reach_question(tab)
    set_arrows(tab, [14])
  })

  match each(Stale.all) {
    :undo => tab.click("Undo")
    :turn => tab.click("Turn clockwise")
    :drag => drag_on_hill(tab, (200, 400), (600, 400))
    :abandoned_drag => abandon_drag(tab, (200, 400), (600, 400))
  }

  expect tab.is_visible("Old Iron") and reading(tab) == "From the north, 14°"
  expect tab.is_disabled("Undo")
}

test "Undo on a page that Back wakes can't replace a later arrow, lock or pick" {
  tab = open_question(7, :meadow)
  is_locked = each(true, false)
  wake_after(tab, () => if is_locked { lock(tab, 252) } else { set_arrows(tab, [252]) })
  tab.click("Undo")
  expect reading(tab) == "From the west, 252°" and tab.is_disabled("Undo")
  if not is_locked { tab.click("Lock in the arrow") }

  earlier = saves_of(tab)
  tab.click("Turbine B")
  wake_cached_page(tab, earlier, () => {
    for letter in ["A", "C"][..each(1, 2)] { tab.click("Turbine {letter}") }
  })

  tab.click("Undo")
  expect picked(tab) == ["B"] and tab.is_disabled("Undo")
}

test "a slip on a page that Back wakes can be taken back" {
  tab = open_question(7, :meadow)
  wake_after(tab, () => {
    set_arrows(tab, [120])
    tab.visit("/?walk=8")
    reach_question(tab)
    set_arrows(tab, [40])
    tab.back()
  })

  drag_on_hill(tab, (200, 400), (600, 400))
  tab.click("Undo")
  expect reading(tab) == "From the south-east, 120°" and tab.is_disabled("Undo")
}
