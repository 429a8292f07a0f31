# Where the Gust Came From

A puzzle in a web page. An unseen edge of wind crosses a hillside, and its turbines start one after
another. Work out where it came from.

1. **Watch** the starts. You can pause, drag the clock, and watch again.
2. **Draw** an arrow the way the wind went. A dashed line shows the edge that it implies.
3. **Predict** which of the turbines in the fog wakes next.

The replay then paints the front across the grass, and sets your arrow beside the true wind and the
one that the farm's shape suggested. A walk is five hillsides, worth 100 points each. There are
9,999 walks, and a link such as `?walk=7` always gives the same one. The slider and buttons in the
panel do all that the pointer does, and `?` lists the keys.

    stet run --watch    # serves it at http://127.0.0.1:8080
    stet test
    stet prove
    stet release        # writes the site to site/dist

It's written in Stet, whose pages are experimental, and it has been tried only in Chromium.

## The rules that it keeps

**A start is one front's arrival plus the delay for the turbine's size:** 0, 0.5 or 1.2 seconds.
It's proved that a turbine counts as turning from just that moment. That the page shows those starts
and delays, and paints the edge in the right place, is only tested.

**A layout that's nearly a line is rejected.** It's proved that the turbines in view never fit in a
strip narrower than 130 units, on a map of 1,100 by 760, and that no two fronts reach them with the
same gaps in time. The page rounds times to tenths of a second. That those still give the wind to
within 3°, and the right hidden turbine, is tested on every farm of every walk.

**Exactly one hidden turbine wakes first.** It's proved that one leads the others by at least 0.3
seconds, and that it's the one that the farm names as its answer. It's also proved that no hidden
turbine counts as turning until the answer is in, however the clock is moved.

**No rotor's heading reveals the wind.** A turbine has no heading, and the view that draws one is
never given the front. A test measures the blades under eight winds. This isn't proved.

Also proved: a hillside scores from 0 to 100, a smaller miss with as good a pick never scores less,
and recording a hillside twice or out of turn changes nothing.

Only tested: that planting always finds a farm (for every walk), that an arrow 4° out still points
to the right hidden turbine (likewise), turning a front into degrees, the measure of the pull,
that a revealed answer can't be changed, saving, and all that the page draws and says.

## What the brief left open

- "The edge's direction" is the way that it travels. A wind is named for where it comes from.
- The clock stops just after the last start in view, so the hidden turbines are all downwind. Where
  they stand is a rough hint, so they appear only then.
- **The shape's pull** is the angle from the true wind to an arrow from the early turbines to the
  late ones, each weighted by how early or late the front reached it. Doing the same with the starts
  gives the delays' further pull. The last three hillsides pull at least 18°, and following that
  pull picks the wrong hidden turbine.
- An arrow within 3° earns 70 points, less 2 for each further degree. The right pick earns 30.
- A walk's answers outlast a reload, but not the tab. The best total is kept in the browser.

## The code

All of it is in site/src. rules/ has no vars or views, and holds the claims: start at farm.stet.
game.stet has the state, scene/ draws the hillside, and panel/ is what's beside it. A change to
rules/planting.stet can change what a shared link shows, and the page tests' answers for walk 7.

The page uses Stet's look, icons, dialog, toasts and shortcuts. It leaves out extra/data_table,
since the summary is five buttons in a fixed order, with nothing to sort or filter.
