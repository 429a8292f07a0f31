import test_tabs { css }
import ../playing { answer, open_walk, reach_question, take_clues }

with test_tabs

test "460 points make a Wind reader, and 459 an Old miller" {
  set_time_limit(120s)
  (first_arrow, clues_on_iron, points, total, title) = each(
    (275, 0, "60 100 100 100 100", 460, "Wind reader"),
    (273, 1, "64 95 100 100 100", 459, "Old miller"),
  )
  tab = open_walk(7)
  for i, (bearing, letter) in [(first_arrow, "B"), (14, "C"), (283, "B"), (229, "C"), (177, "C")] {
    reach_question(tab)
    if i == 1 { take_clues(tab, clues_on_iron) }
    answer(tab, bearing, letter)
  }

  tab.click("See how you did")
  expect tab.texts(css(".legs strong")).join(" ") == points
  expect tab.texts(css(".final")) == ["{total} of 500 points"] and tab.texts(css("h2")) == [title]
}
