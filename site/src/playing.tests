// The steps that the page tests share, and their ways to read the page.
import test_tabs { BoundingBox, BrowserTab, css, open_blank_tab, open_tab, wait }
import ./rules/hillsides { Hillside }

// Most tests begin on the meadow of walk 7. Its wind is from 252°, and takes 8.941 ms for each unit
// east and −2.905 ms for each unit south. Its hidden turbines are A at (806, 79), B at (912, 682)
// and C at (944, 501), which start at 6.3, 5.5 and 6.3 seconds.
pub fn open_walk(number: Int) -> BrowserTab {
  tab = open_tab("/?walk={number}")
  tab.set_frame_rate(20)
  tab
}

pub fn watch(tab: BrowserTab) {
  tab.click("Let the wind come")
  wait(15s)
}

pub fn drag_clock_to_end(tab: BrowserTab) {
  tab.type("Time", tab.attribute("Time", "max") else panic("the clock has no end"))
}

// This is much quicker than running every frame.
pub fn skip_gust(tab: BrowserTab) {
  tab.click("Let the wind come")
  drag_clock_to_end(tab)
}

// Goes on from a replay or a still hillside, unless the question is already there.
pub fn reach_question(tab: BrowserTab) {
  if tab.count(css(".verdict")) > 0 { tab.click("Next hillside") }
  if tab.count(css(".plan")) > 0 { skip_gust(tab) }
}

pub fn turning_count(tab: BrowserTab) -> Int { tab.count(css("#farm .turning")) }

pub fn point_to(tab: BrowserTab, x: Int, y: Int) { tab.point_at(css("#farm"), F64(x), F64(y)) }

// This leaves the pointer down.
pub fn begin_drag(tab: BrowserTab, from: (Int, Int), to: (Int, Int)) {
  point_to(tab, from.0, from.1)
  tab.pointer_down()
  point_to(tab, to.0, to.1)
}

pub fn drag_on_hill(tab: BrowserTab, from: (Int, Int), to: (Int, Int)) {
  begin_drag(tab, from, to)
  tab.pointer_up()
}

pub fn abandon_drag(tab: BrowserTab, from: (Int, Int), to: (Int, Int)) {
  begin_drag(tab, from, to)
  tab.press("escape")
  tab.pointer_up()
}

// This draws a wind from 180° by way of another, and leaves the pointer down.
pub fn begin_drag_up(tab: BrowserTab) {
  begin_drag(tab, (500, 600), (600, 400))
  point_to(tab, 500, 200)
}

// The thumb's middle stays about 8 pixels from each end of the track.
pub fn notch_of(tab: BrowserTab, slider: Str, value: Int) -> Pixel {
  [least, most] = ["min", "max"].filter_map(end => tab.attribute(slider, end)?.to_float())
    else panic("{slider} has no ends")
  box = tab.bounding_box(slider)
  (8.0 + (box.width - 16.0) * (F64(value) - least) / (most - least), box.height / 2.0)
}

pub fn point_to_notch(tab: BrowserTab, slider: Str, value: Int) {
  (x, y) = notch_of(tab, slider, value)
  tab.point_at(slider, x, y)
}

// This leaves the pointer down.
pub fn slide_through(tab: BrowserTab, slider: Str, values: [Int]) {
  for i, value in values {
    point_to_notch(tab, slider, value)
    if i == 0 { tab.pointer_down() }
  }
}

// The arrow's bearing, in the panel's words.
pub fn reading(tab: BrowserTab) -> Text { tab.texts(css(".reading")).join("") }

pub fn clock_time(tab: BrowserTab) -> Text { tab.texts(css(".clock")).join("") }

pub fn picked(tab: BrowserTab) -> List<Text> { tab.texts(css(".picked .letter")) }

// Where the arrow's head lies, and its bearing, which together lay its edge.
pub fn edge(tab: BrowserTab) -> Text? { tab.attribute(css(".sketch"), "transform") }

// The arrow's edge and then its length, or nothing if there's no arrow.
pub fn sketch(tab: BrowserTab) -> List<Text> {
  if tab.count(css(".sketch")) == 0 { return [] }
  [".sketch", ".sketch .arrow"].filter_map(part => tab.attribute(css(part), "transform"))
}

pub fn set_arrows(tab: BrowserTab, bearings: [Int]) {
  for bearing in bearings { tab.type("Wind from", "{bearing}") }
}

pub fn lock(tab: BrowserTab, bearing: Int) {
  tab.type("Wind from", "{bearing}")
  tab.click("Lock in the arrow")
}

pub fn locked_arrow(tab: BrowserTab) -> Int? {
  if not tab.texts(css("h3")).has("Your arrow is locked") { return none }
  tab.value("Wind from").to_int()
}

pub fn answer(tab: BrowserTab, bearing: Int, letter: Str) {
  lock(tab, bearing)
  pick_and_reveal(tab, letter)
}

pub fn pick_and_reveal(tab: BrowserTab, letter: Str) {
  tab.click("Turbine {letter}")
  tab.click("Reveal the front")
}

pub fn take_clues(tab: BrowserTab, count: Int) {
  for _ in 0..count { tab.click("Take a clue") }
}

pub fn offer(tab: BrowserTab) -> Text? { tab.texts(css(".offer small")).first() }

// The titles of the clues that the panel shows.
pub fn clues_shown(tab: BrowserTab) -> List<Text> { tab.texts(css(".account h3")) }

pub fn clue_text(tab: BrowserTab, name: Str) -> Text {
  tab.texts(css(".about-{name} > p")).join("")
}

pub type Saves = Map<Text, Text?>

pub fn saves_of(tab: BrowserTab) -> Saves {
  Map.of(tab.stored_keys(:tab), key => (key, tab.stored(:tab, key)))
}

// Back can wake a page from the browser's cache, as it was when `earlier` was saved and it had been
// through `steps`. This leaves the tab on such a page, which hasn't heard of anything saved since.
pub fn wake_cached_page(tab: BrowserTab, earlier: Saves, steps: fn()) {
  latest = saves_of(tab)
  for key, _ in latest {
    tab.store(:tab, key, earlier.get(key) else none, is_heard: false)
  }

  tab.reload()
  steps()
  for key, text in latest { tab.store(:tab, key, text, is_heard: false) }
}

// Returns the arrow that was handed in, which is `bearing` unless that page had another locked.
pub fn answer_on_cached_page(
  tab: BrowserTab,
  earlier: Saves,
  bearing: Int,
  letter: Str,
) -> ignorable Int {
  wake_cached_page(tab, earlier, () => {
    reach_question(tab)
    if locked_arrow(tab) is none { lock(tab, bearing) }
    tab.click("Turbine {letter}")
  })

  arrow = locked_arrow(tab) else panic("the arrow wasn't locked")
  tab.click("Reveal the front")
  arrow
}

// Gives any answer to the hillsides before this one, and stops at its question.
pub fn open_question(number: Int, hillside: Hillside) -> BrowserTab {
  tab = open_walk(number)
  for _ in 0..Int(hillside) {
    reach_question(tab)
    answer(tab, 0, "A")
  }

  reach_question(tab)
  tab
}

pub fn answer_and_skip_replay(tab: BrowserTab) {
  answer(tab, 0, "A")
  drag_clock_to_end(tab)
}

// These answers to walk 7 score 90, 40, 82, 16 and 100, against winds from 252°, 14°, 283°, 229°
// and 177°, where B, C, B, C and C wake first.
const answers = [(244, "B"), (356, "A"), (271, "B"), (259, "A"), (178, "C")]

// Plays from the first of these hillsides up to the replay of the last.
pub fn play_hillsides(tab: BrowserTab, from: Int, to: Int) {
  for i in from..=to {
    if i > from { tab.click("Next hillside") }
    skip_gust(tab)
    answer(tab, answers[i].0, answers[i].1)
  }
}

// A touch screen of this size, on the calm of the walk's first hillside.
pub fn open_phone(number: Int, width: Int, height: Int) -> BrowserTab {
  tab = open_blank_tab()
  tab.add_touch_screen()
  tab.resize(width, height)
  tab.set_frame_rate(20)
  tab.visit("/?walk={number}")
  tab
}

// A point on the screen.
pub type Pixel = (F64, F64)

pub fn middle_of(box: BoundingBox) -> Pixel { (box.x + box.width / 2.0, box.y + box.height / 2.0) }

// How far down the page has been scrolled.
pub fn scrolled(tab: BrowserTab) -> F64 { -tab.bounding_box(css(".game")).y }

pub fn touch_at(tab: BrowserTab, at: Pixel) {
  tab.finger_down(css(".game"), at.0, at.1 + scrolled(tab))
}

pub fn tap_at(tab: BrowserTab, at: Pixel) {
  touch_at(tab, at)
  tab.finger_up()
}
