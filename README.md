# Where the Gust Came From

This is a puzzle in a web page. An unseen edge of wind crosses a hillside, and its turbines start
one after another. You work out where the wind came from, and which turbine in the fog wakes next.
Heavy machines start late and lopsided farms mislead the eye, so the game is about reading evidence
with care.

## Start it, and play a hillside

The page is written in Stet, whose pages are experimental. It needs node.

    stet run --watch

1. Open <http://127.0.0.1:8080/?walk=7>, and press "Let the wind come". Eight turbines start, from
   0.0 s to 4.1 s. You can pause, drag the clock and watch again.
2. Drag an arrow across the hill the way the wind went. A dashed line shows the edge that it
   implies. Use the slider or its buttons until the panel reads "From the west, 252°".
3. Press "Lock in the arrow". Three turbines appear in the fog. Pick B.
4. Press "Reveal the front". The page says "Dead on.", and you have 100 points.

The replay paints the front across the grass. It sets your arrow beside the true wind and the one
that the farm's shape suggested.

## The rules

### Walks and farms

A walk is five hillsides, worth 100 points each. There are 9,999 walks, and a link always gives the
same one. The address always names the walk, and a new walk is one that the tab hasn't played.

- A turbine starts when the one front reaches it, plus the delay for its size: 0, 0.5 or 1.2
  seconds. The page counts from the first start in view, and rounds to tenths of a second.
- The edge's direction is the way that it travels, but a wind is named for where it comes from.
  Each wind is at least 50° from the one before.
- A layout that's nearly a line is rejected, and no rotor's heading reveals the wind.
- Exactly one hidden turbine wakes first. The clock stops just after the last start in view, so the
  hidden turbines are all downwind of the farm's middle. A slow one may be upwind of a lighter
  turbine in view.
- The *shape's pull* is the angle from the true wind to an arrow from the early turbines to the late
  ones, each weighted by how early or late the front reached it. Doing the same with the starts
  gives the delays' further pull. The last three hillsides pull at least 18°, in the whole degrees
  that the page shows, and following that pull picks the wrong hidden turbine.

### Answers and points

You lock an arrow, which is final, and then pick a turbine. The hidden turbines show only with the
lock, and none turns until the answer is in. As they appear, the farm moves aside and keeps its
size. The edge stays where it lay among the turbines, and you can still slide it.

The answer on show at the reveal is the one that's scored. An arrow within 3° earns 70 points, less
2 for each further degree, and the right pick earns 30.

The panel can turn the arrow, lock it, lay its edge on any turbine on show, take clues and make the
pick without a pointer. `?` lists the keys.

### Clues and the working

Between the end of the gust and the lock you can take clues, in this order. They use only the
turbines in view and their starts as shown.

1. **Arrivals** cost 5 points, and give each start less its delay. This clue is skipped where no
   turbine in view has a delay.
2. **The string** costs 10, and runs from the earliest arrival to the latest. The turbine that's
   furthest from its line is the witness. Every tie goes to the lower number.
3. **The knot** costs 15, and is as far along the string as the witness's arrival is between those
   of its ends. The wind blew square to the line through the two, toward the string's later end.

Each clue is paid for once, out of that hillside's arrow points, which stop at 0. Every replay can
show all its clues for free, as the *working*.

The panel lists the newest clue first. Arrivals stay on the labels wherever the clock is, though a
start shows only once it has happened. On a phone, the switches for the arrivals and the working
bring the hill into view. Once a walk has any clue, its summary says "With no clues" of each
hillside that had none.

### Undo

"Undo", Ctrl+Z or Cmd+Z takes back the last move on this hillside, for free, and then the one
before. There's no redo, and no limit to the moves.

- A move is a whole drag on the hill or the arrow's slider, a press of a turning button, a step of
  that slider by a key, laying the edge on a turbine, or a pick. One that changes nothing doesn't
  count. Undo passes over the clock, the switches and a clue, which stays taken and paid for.
- An arrow comes back with its bearing, length and place. What comes back is saved like any other
  half-made answer.
- After the lock, Undo takes back only the picks and the slides of the edge that were made since,
  down to no pick at all.
- It does nothing in a replay, while the help is open, or while the hill or either slider is being
  dragged. Otherwise the keys do just what the button does.
- A reload or another hillside forgets the moves. So does a page that Back wakes, if the tab has
  saved anything since.

### Drags, fingers and screens

Scrolling, zooming, watching again, using a switch and moving an unpressed mouse never change the
answer.

- A drag is over once it's let go, wherever that is, or once you leave the page or its window. It
  stays where it had got to, as one move. A pick in the middle of it is a move of its own, but
  whatever is done to the arrow then is part of the drag.
- A drag on the hill or the arrow's slider that's interrupted, as by Escape or an incoming call, is
  put back, and is no move.
- Two fingers on the hill zoom the page at every stage. They put back whatever the first had done,
  and are no move. One finger draws, slides the edge and picks, zoomed or not.
- A swipe from a slider slides it if it sets off more across than up or down, and otherwise scrolls.
  A tap moves the slider as the finger lifts. A slider takes one finger alone, so a pinch that
  begins with a finger on one does nothing.
- A double tap or click works only the control that it began on. If that scrolls the page or closes
  the help, whatever comes under the finger ignores a press for half a second, within 30 pixels of
  the first. Two quick taps on one control, such as Undo, count as two, but buy only one clue.
- On any screen of at least 320 by 300 pixels, the whole hill fits, with the header and the clock to
  swipe from, and every control can be reached at every stage.
- A phone on its side has the panel beside the hill if it's at least 640 wide, or from 560 wide if
  it's at most 360 high.

### What's saved

Until it's closed, a tab keeps the answers, locks and clues of every walk that's played in it, in
its *logbook*. That includes a half-made answer, but not where on the hill its arrow lay. The
browser keeps the best total.

A half-made answer from before the game had locks comes back as an unlocked arrow with no pick. An
answer or a lock from before it had clues has none.

### What can be guessed without the starts

The farm's place mustn't tell the wind. So the scenery stays still, and the map slides over it until
the turbines on show are centered. An arrow from the farm's middle to the hill's, as they're drawn
before the lock, may average at most 12 of 70, and so may its opposite.

These figures are averaged over every walk, and a cleverer guess may do better. A blind arrow earns
about 8 of 70, and a blind pick is right about one time in three, or in four on the last two
hillsides. Only the last column reads any start.

| Hillside | Arrow from the farm's middle to the hill's | Its opposite | A pick by an arrow to the hidden turbines' middle is right | Nearest hidden turbine wakes first | Arrow from the early starts to the late |
|-|-:|-:|-:|-:|-:|
| Open Meadow | 9 of 70 | 6 of 70 | 48% | 42% | 67 of 70 |
| Old Iron | 9 | 7 | 55% | 47% | 59 |
| The Long Ridge | 11 | 5 | 58% | 63% | 6 |
| Two Pastures | 8 | 6 | 59% | 49% | 9 |
| The Liar's Spur | 9 | 6 | 58% | 55% | 8 |

## Limits that the owner accepts

- Rounding can leave the working's wind 5° out, as on The Liar's Spur of walk 196. The worst is 4°
  on The Long Ridge, and 3° on the other three. It's past the 3° that cost nothing on 32 of the
  49,995 farms.
- The hidden turbines' places hint at the pick, since they all stand downwind.
- Letters win unevenly: from 26% to 38% of the time on Open Meadow, and from 22% to 28% on Two
  Pastures.
- A player can peek in a second tab, which has locks of its own, or in the page's code, which plants
  the farms.
- If the browser can't save, the game goes on with no warning, and a reload loses the walk's
  answers, lock and clues. A clue is also lost if an older release's page saves over it.
- Undo stops at the lock.
- Back doesn't return to a walk after "Take a new walk".
- The letters and `?` aren't shortcuts while the list of turbines has the focus.
- A double tap on an entry in that list isn't guarded, since the page can't see the first tap.
- A very short slide on a hidden turbine picks it.
- The sentence under the gauge speaks of the shape alone.
- Forced colors hide the gauge's bars and the key's colors.
- A negative time on a phone's clock can wrap onto two lines.

## What's proved, and what's only tested

The proofs are about the rules in site/src/rules, where a *round* is one visit to a hillside. Those
about a walk assume that planting finds its farms, which is only tested.

**The page's own part is never proved.** That means all that it draws and says, what a press or a
drag does, and which round and logbook it uses, as after a reload, a link or Back. The page tests
check after every event that the round on show is this hillside's, with the logbook's lock and
answer. The page has been tried only in Chromium, with emulated fingers, and on no real phone.

| Subject | Proved | Only tested |
|-|-|-|
| Starts | A turbine counts as turning from just its start. The times that are handed to the page are those starts, each with its own turbine. | Whole walks check how times are rounded and shown, and where the edge is painted. |
| Layouts | The turbines in view never fit in a strip narrower than 130 units, on a map of 1,100 by 760. No other front would start them with the same gaps in time. | A best fit to the rounded starts gives the wind to within 3°, and the right hidden turbine.† Turbines leave room for their labels, between them and at the picture's edges.† The winds differ and the shapes pull as said above.† |
| The first to wake | One hidden turbine leads the others by at least 0.3 seconds, starts after all those in view, and is the only pick that scores. | An arrow that's 4° out still points to it.† The hidden turbines stand downwind.† |
| The farm's place | Before the lock, two farms of one shape are given the same place, whatever their winds and hidden turbines. | The limit of 12 points and the figures for guesses hold.† A few walks check that the turbines, the fog's clearings and the arrow are drawn in that place. |
| The lock | Only locking an arrow brings out a round's hidden turbines. None can be picked before, and the arrow can't be turned after. The logbook keeps a locked arrow as it is, refuses an answer with any other, and gives the lock back when the round is opened again. | The page draws and lists no hidden turbine before the lock. |
| The reveal | No hidden turbine counts as turning until a round is revealed, and only handing in an arrow and a pick reveals one. Playing, seeking, aiming and choosing change neither the farm nor a revealed answer. | On eight walks with no clue taken, the page before the reveal depends on nothing in the farm but the turbines on show and the starts in view. |
| Rotors | Nothing is proved, though a turbine has no heading, and its view is never given the front. | On eight walks, all rotors of one size look alike, rest at one angle and spin clockwise at one speed, at every stage. |
| The answer | A round hands in just the arrow and the pick that it has. | After random runs of moves and Undo, those are the ones on show, and the logbook gets them. |
| Points | A guess is measured from its own farm's wind, and against the turbine that really starts first there. It earns just the points above, and a replay has the same score as the walk. A smaller miss with as good a pick and no other clue never scores less. | A front is rightly turned into degrees, and the total adds up. |
| Paying for clues | The logbook, which has the only record of them, takes just the next clue, on the hillside that's being asked about and before the lock. It never drops one. The clues that are handed to the page before an answer are those that it's charged for, once each and out of the arrow's points alone. | The page draws just those, offers none before the gust has ended, and charges a double click once. |
| What clues tell | Two farms that show the same turbines and starts get the same arrivals, string and witness, from which alone the knot and the wind are worked out. Those turbines and the knot's percent are chosen as above, ties included. Exact arrivals would give the true wind. | Every farm has a working, whose wind agrees with plain sums and is no further out than is said above.† A few walks check where the clues are drawn. |
| The working | Its switch shows no more clues on a hillside that isn't answered. The compiler checks that the switch saves nothing. | Looking at it changes no score. |
| Undo | Going by the walk, hillside and lock that a move is marked with, Undo gives nothing from anywhere else. One Undo just after a move gives exactly the answer from before it, and a move that changes nothing isn't kept. It can't get round what's proved of the lock and the clues. | The page marks moves rightly, decides what one move is, and shows and saves what comes back. Several presses in a row retrace the moves. |
| Saving | A hillside is recorded once, in its turn and on its own walk. The logbook never changes or drops an answer, and reads back the same once it's saved. | The page saves in time, and keeps an arrow, a lock and a pick that haven't been handed in. |
| Links | Nothing is proved. | Each farm matches a fingerprint, both natively and as the page's JavaScript.† Page tests follow a few links. |
| Drags, fingers and screens | Nothing is proved. | Page tests and scripts try each rule. |

† This is tested on every farm of every walk, which keeps the figures on this page true.

## Working on the code

    stet test --scripts  # runs the tests, and the scripts in site/test, which need Chromium
    stet prove           # proves the claims
    stet release         # writes the site to site/dist

The page is in site/src. Tests sit beside what they test, Undo's are in undo/, and the page tests
share the steps in playing.tests. The scripts play through site/test/parts/player.mjs.

| Where | What's there |
|-|-|
| rules/ | It has the rules and their claims, with no vars or views. Start at farm.stet. |
| game.stet | It has the walk, the round and the answer on show, and catches up when Back wakes a page. |
| saving.stet, address.stet | They keep the logbook in the tab, and the walk in the address. |
| clock.stet, solving.stet | They run the clock, and the clues and their switches. |
| moving.stet, history.stet | They make a move, and keep it for Undo. |
| dragging.stet | It says how a drag ends, and whether it stays. |
| scene/, panel/ | They draw the hillside, and what's beside it. |
| app.css | It names the layouts, and has every rule that depends on the screen's size. |

A control that changes the answer has to go through moving.stet or dragging.stet, so that Undo knows
of it. One that acts on a press, and not a click, has to be listed in double_press.stet. If a change
moves any farm, rules/links.tests fails, since shared links would no longer show the same walk.

The page uses Stet's look, icons, dialog, toasts and shortcuts, extra/undo for the moves, and
extra/data_table for the arrivals. The summary doesn't use that table, since it's five buttons in a
fixed order, with nothing to sort or filter. The page leaves out the Select in widgets/menus, since
the list of turbines is plain text, and the browser's own moves the edge at each arrow key.
