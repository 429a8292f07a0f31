// An answer comes in two steps. The arrow is locked before anything of the hidden turbines shows.
import random { Rng }
import test_tabs { BrowserTab, css }
import ./playing { drag_on_hill, open_question, point_to, reach_question }

with test_tabs

// An arrow from the farm's middle to theirs would be from 173° here, and the wind is from 177°.
test "no hidden turbine shows while the arrow can still be drawn" {
  tab = open_question(7, :spur)
  expect not tab.is_disabled("Wind from")
  expect tab.count(css(".turbine")) == 6 and tab.count(css(".hidden-label")) == 0
}

type Move = slide | turn | drag | drop_drag | pick | watch_again | go_on | reload | glance_at_link

fn click_if_enabled(tab: BrowserTab, target: Str) {
  if not tab.is_disabled(target) { tab.click(target) }
}

fn make(tab: BrowserTab, move: Move, edit rng: Rng) {
  (x, y) = (200 + rng.below(600), 150 + rng.below(400))
  match move {
    :slide => if not tab.is_disabled("Wind from") { tab.type("Wind from", "{rng.below(360)}") }
    :turn => click_if_enabled(tab, "Turn clockwise")
    :drag => drag_on_hill(tab, (500, 100), (x, y))
    :drop_drag => {
      point_to(tab, 500, 100)
      tab.pointer_down()
      point_to(tab, x, y)
      tab.press("escape")
      tab.pointer_up()
    }
    :pick => tab.press(["a", "b", "c"][rng.below(3)])
    :watch_again => tab.click("Watch again")
    :go_on => click_if_enabled(tab, css(".panel .primary"))
    :reload => tab.reload()
    :glance_at_link => {
      tab.visit("/?walk=8")
      tab.back()
    }
  }
}

// A hidden turbine is the only thing on the page that goes by a letter.
fn shows_a_letter(tab: BrowserTab) -> Bool {
  tab.texts(css("text, b, span")).has("A") or tab.count(css("option[value='A']")) > 0
}

// Each outing makes random moves until the front is revealed. A page test is too slow for the
// hundreds of runs that a parameter would bring.
test "the arrow that's scored is the one that was drawn when a hidden turbine first showed" {
  set_time_limit(120s)
  var rng = random.new(each(1..=8))
  tab = open_question(7, :meadow)
  var drawn: Text? = none
  while tab.count(css(".verdict")) == 0 {
    reach_question(tab)
    if drawn is none and (shows_a_letter(tab) or tab.count(css(".turbine")) > 8) {
      drawn = tab.value("Wind from")
    }

    if drawn is some(bearing) { expect tab.value("Wind from") == bearing }
    make(tab, Move.all[rng.below(Move.all.size)], edit rng)
  }

  expect tab.has_text(css(".verdict"), "You drew {drawn else "nothing"}°")
}
