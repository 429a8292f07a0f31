// An answer comes in two steps. The arrow is locked before anything of the hidden turbines shows.
import test_tabs { css }
import ./playing { open_question }

with test_tabs

// An arrow from the farm's middle to theirs would be from 173° here, and the wind is from 177°.
test "no hidden turbine shows while the arrow can still be drawn" {
  tab = open_question(7, :spur)
  expect not tab.is_disabled("Wind from")
  expect tab.count(css(".turbine")) == 6 and tab.count(css(".hidden-label")) == 0
}
