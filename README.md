# Where the Gust Came From

A puzzle in a web page. An unseen edge of wind crosses a hillside, and its turbines start one after
another. Work out where it came from.

1. **Watch** the starts. You can pause, drag the clock, and watch again.
2. **Draw** an arrow the way the wind went. A dashed line shows the edge that it implies. Then lock
   it in, which is final.
3. **Predict** which of the turbines in the fog wakes next. They appear with the lock, and you can
   still slide the edge across them.

The replay then paints the front across the grass, and sets your arrow beside the true wind and the
one that the farm's shape suggested. A walk is five hillsides, worth 100 points each. There are
9,999 walks, and a link such as `?walk=7` always gives the same one. The panel can turn the arrow,
lock it, lay its edge on any turbine on show, take clues and make the pick without a pointer, and
`?` lists the keys.

    stet run --watch    # serves it at http://127.0.0.1:8080
    stet test --scripts # the scripts in site/test need node and Chromium
    stet prove
    stet release        # writes the site to site/dist

It's written in Stet, whose pages are experimental, and it has been tried only in Chromium.

## Clues and the working

Between the end of the gust and the lock, a player can take clues, in this order. They use only the
turbines in view and their starts as shown, in tenths of a second.

1. **Arrivals, 5 points:** each start less its delay. It's skipped where no turbine in view has one.
2. **The string, 10 points,** runs from the earliest arrival to the latest. The turbine that's
   furthest from its line is the witness. Every tie goes to the lower number.
3. **The knot, 15 points,** is as far along the string as the witness's arrival is between those of
   its ends. The wind blew square to the line through the two, toward the string's later end.

The prices come off that hillside's arrow points, which stop at 0. A tab keeps clues as it keeps a
lock, and an answer or a lock that was saved before there were clues has none. Every replay can show
all its clues as the working, for free.

Rounding leaves the working's wind **at most 5° out** over all walks, as on The Liar's Spur of walk
196. The worst is 4° on The Long Ridge, and 3° on the other three. It's past the 3° that cost
nothing on 32 of the 49,995 farms. A test keeps these figures true.

## Undo

"Undo", Ctrl+Z or Cmd+Z takes back the last move on this hillside, for free, and then the one
before. A move is a whole drag on the hill or the arrow's slider, a press of a turning button, a
step of that slider by a key, laying the edge on a turbine, or a pick. One that changes nothing
doesn't count. An arrow comes back with its bearing, length and place, and what comes back is saved
like any other half-made answer. There's no redo, and no limit to the moves.

- **Undo stops at the lock,** which stays final. After it, Undo takes back the picks and the slides
  of the edge that were made since, down to no pick at all. It does nothing in a replay.
- **A clue stays taken and paid for.** Undo passes over it, as it does the clock and the switches.
- It does nothing while the help is open, or the hill or either slider is being dragged.
- A pick in the middle of a drag is a move of its own, but whatever is done to the arrow then is
  part of the drag. A drag on the hill or the arrow's slider that's interrupted, as by Escape or an
  incoming call, is put back, and is no move.
- A reload or another hillside forgets the moves. So does a page that Back wakes, if the tab has
  saved anything since.

## Fingers, the mouse and small screens

Scrolling, zooming, watching again, using a switch and moving an unpressed mouse never change the
answer. Every control can be reached at every stage. With no drag under way and the help closed,
Ctrl+Z does just what Undo does.

- **A double tap or click works only the control that it began on.** If that scrolls the page or
  closes the help, whatever comes under the finger ignores a press for half a second, within 30
  pixels of the first. Two quick taps on one control, such as Undo, count as two.
- **Two fingers on the hill zoom the page,** at every stage. They put back whatever the first had
  done, and are no move. One finger draws, slides the edge and picks, zoomed or not.
- **A swipe that starts on a slider either scrolls or slides.** It slides if it sets off more across
  than up or down, and a tap moves the slider as the finger lifts. A slider takes one finger alone,
  so a pinch that begins with a finger on one does nothing.
- **A drag is over once it's let go,** wherever that is, or once the player leaves the page or its
  window. It then stays where it had got to, as one move.
- **On any screen of at least 320 by 300, the whole hill fits,** with the header and the clock to
  swipe from. A phone on its side has the panel beside the hill if it's at least 640 pixels wide,
  or from 560 wide if it's at most 360 high.

None of this is proved. Page tests and the scripts in site/test try it in Chromium, with emulated
fingers and screens, and no real phone has been tried. The page can't see a tap inside the browser's
own list of turbines, so a double tap on one of its entries isn't guarded.

## Limits that the owner accepts

- The letters and `?` aren't shortcuts while the list of turbines has the focus.
- A very short slide on a hidden turbine picks it.
- The sentence under the gauge speaks of the shape alone.
- Forced colors hide the gauge's bars and the key's colors.
- Back doesn't return to a walk after "Take a new walk".
- A negative time on a phone's clock can wrap onto two lines.
- Undo stops at the lock, the working can be 5° out, and nothing warns when the browser can't save.

## What can be guessed without the starts

The game is about reading the starts, so the farm's place mustn't tell the wind. An arrow from the
farm's middle to the hill's, as they're drawn before the lock, may average at most 12 of 70, and so
may its opposite. These limits remain, and the owner accepts them:

- The hidden turbines' places hint at the pick, since they all stand downwind.
- Letters win unevenly: from 26% to 38% of the time on Open Meadow, and from 22% to 28% on Two
  Pastures.
- A player can peek in a second tab, which has locks of its own, or in the page's code.

These guesses read no start. They're averaged over every walk, and a test keeps the figures true. A
cleverer guess may do better. A blind arrow earns about 8 of 70, and a blind pick is right about one
time in three, or in four on the last two hillsides.

| Hillside | Arrow from the farm's middle to the hill's | Its opposite | A pick by an arrow to the hidden turbines' middle is right | Nearest hidden turbine wakes first |
|-|-:|-:|-:|-:|
| Open Meadow | 9 of 70 | 6 of 70 | 48% | 42% |
| Old Iron | 9 | 7 | 55% | 47% |
| The Long Ridge | 11 | 5 | 58% | 63% |
| Two Pastures | 8 | 6 | 59% | 49% |
| The Liar's Spur | 9 | 6 | 58% | 55% |

An arrow from the early starts to the late ones earns 67, 59, 6, 9 and 8. Each wind is also at least
50° from the one before.

## The rules that it keeps

The proofs are about the rules in site/src/rules. There, a *round* is one visit to a hillside, and
the *logbook* is a tab's record of its answers, locks and clues.

**For every rule below, the page's own part is only tested.** That means all that it draws and says,
what a press or a drag does, and which round and logbook it uses, as after a reload, a link or Back.
The page tests check after every event that the round on show is this hillside's, with the logbook's
lock and answer.

**A start is one front's arrival plus the delay for the turbine's size:** 0, 0.5 or 1.2 seconds.
It's proved that a turbine counts as turning from just that moment, and that the times which are
handed to the page are those starts, each with its own turbine, counted from the first in view.
Rounding them, showing them and painting the edge in the right place are tested, on whole walks.

**A layout that's nearly a line is rejected.** It's proved that the turbines in view never fit in a
strip narrower than 130 units, on a map of 1,100 by 760, and that no other front would start them
with the same gaps in time. The page rounds times to tenths of a second. That a best fit to all of
those still gives the wind to within 3°, and the right hidden turbine, is tested on every farm of
every walk. The clues use just three turbines, and can be 5° out.

**Exactly one hidden turbine wakes first.** It's proved that one leads the others by at least 0.3
seconds, that it starts after all those in view, and that it's the only pick that scores.

**Until the lock, a farm's place tells no more than its shape does.** The scenery stays still, and
the map slides over it until the turbines on show are centered. It's proved that, before the lock,
two farms of one shape are given the same place, whatever their winds and their hidden turbines. The
limit of 12 points is tested on every farm of every walk. That the page draws the turbines, the
fog's clearings and the arrow in that place is tested on a few walks.

**The hidden turbines show only once the arrow is locked, and that arrow is the one that's scored.**
It's proved that only locking an arrow brings out a round's hidden turbines, that none can be picked
before that, and that the arrow can't be turned afterward. It's also proved that the logbook keeps a
locked arrow as it is, refuses an answer with any other, and gives the lock back when the round is
opened again. That the page draws and lists no hidden turbine before the lock is only tested.

**No hidden turbine turns until the answer is in.** It's proved that none counts as turning in a
round that isn't revealed, and that only handing in an arrow and a pick reveals one. Playing,
seeking, aiming and choosing can't, and none of them changes the farm or a revealed answer. A script
checks on eight walks, with no clue taken, that the page before the reveal depends on nothing in the
farm but the turbines on show and the starts in view. The page plants its own farms, so none of this
hides anything from someone who reads its code.

**No rotor's heading reveals the wind.** A turbine has no heading, and the view that draws one is
never given the front. This isn't proved. A script plays eight walks in the built site, and checks
that all rotors of one size look alike, rest at one angle and spin clockwise at one speed, on every
hillside and at every stage. Page tests measure the blades with motion turned off.

**An answer is scored against its own hillside.** It's proved that each guess is measured from that
farm's wind and against the turbine that really starts first there, that it earns just the points
given below less those for its clues, and that a replay has the same score as the walk. A smaller
miss with as good a pick and no other clue never scores less. Turning a front into degrees and
adding up the total are only tested.

**Each clue that was seen before answering is paid for exactly once.** The logbook has the only
record of them. It's proved that it takes just the next clue, on the hillside that's being asked
about and before the lock, and that nothing which is done to it drops one. It's also proved that the
clues which are handed to the page before an answer are those that the answer is charged for, and
that each costs its price once, out of the arrow's points alone. That the page draws just those,
offers none before the gust has ended and charges a double click only once is only tested. The owner
accepts that a clue is lost when the browser can't save it, or when an older release's page saves
over it.

**A clue depends only on the turbines in view and their shown starts.** It's proved that two farms
which show the same turbines with the same starts get the same arrivals, string and witness, from
which alone the knot and the wind are worked out. It's also proved that those three turbines and the
percent are chosen as above, ties included, and that the method would give the true wind if the
arrivals were exact. That every farm has a working, and that its wind in degrees is right, is tested
against plain sums on every farm of every walk. Where the clues are drawn is tested on a few.

**Looking at the working changes no answer or score.** The compiler checks that its switch saves
nothing, and it's proved that the switch shows no more clues on a hillside that isn't answered.
Page tests compare the scores before and after.

**Undo never brings back an arrow or a pick from another hillside or walk.** The page marks each
move with its walk, its hillside and whether it came before the lock. Going by those marks, it's
proved that Undo gives nothing from anywhere else, and that one Undo just after a move gives exactly
the answer from before it. It's also proved that a move which changes nothing isn't kept. Marking
the moves rightly, deciding what counts as one move, showing and saving what comes back, and several
presses of Undo in a row are only tested. The rules above about the lock and the clues hold for Undo
too.

**The answer that's scored is the one on show at the reveal.** It's proved that a round hands in
just the arrow and the pick that it has. That those are the ones on show, even after Undo, and that
the page passes them on to the logbook, is only tested, after random runs of moves and Undo.

**An answer isn't lost while its tab is open.** It's proved that a hillside is recorded once, in its
turn and on its own walk, that the logbook never changes or drops an answer, and that a saved
logbook reads back the same. That the page saves it in time is only tested, and so is keeping an
arrow, a lock and a pick that haven't been handed in. If the browser saves nothing, the game goes on
with no warning, and a reload loses the walk's answers, lock and clues.

**A link always gives the same walk.** This isn't proved. A test compares every farm of every walk
with a fingerprint, both natively and as the page's JavaScript, and page tests follow a few links.

Also tested on every farm of every walk, and not proved: that planting finds a farm, which the proofs
about a walk assume; that an arrow 4° out still points to the right hidden turbine; that turbines
leave room for their labels, between them and at the picture's edges; and all that's said below of
the pull and of where the hidden turbines stand.

## What the brief left open

- "The edge's direction" is the way that it travels. A wind is named for where it comes from.
- The clock stops just after the last start in view, so the hidden turbines are all downwind of the
  farm's middle. A slow one may be upwind of a lighter turbine in view.
- As the arrow is locked, the farm moves aside to make room for the hidden turbines, and keeps its
  size. The edge stays where it lay among the turbines.
- **The shape's pull** is the angle from the true wind to an arrow from the early turbines to the
  late ones, each weighted by how early or late the front reached it. Doing the same with the starts
  gives the delays' further pull. The last three hillsides pull at least 18°, in the whole degrees
  that the page shows, and following that pull picks the wrong hidden turbine.
- An arrow within 3° earns 70 points, less 2 for each further degree. The right pick earns 30.
- Arrivals stay on the labels wherever the clock is, though a start shows only once it has happened.
  The panel lists the newest clue first. On a phone, both switches bring the hill into view too.
- Once a walk has any clue, its summary says "With no clues" of each hillside that had none.
- A tab keeps the answers to every walk that's played in it, until it's closed. That includes one
  that's half made, but not where on the hill its arrow lay. One that was saved before there was a
  lock comes back as an unlocked arrow with no pick. The address always names the walk, and a new
  one is one that the tab hasn't played. The best total is kept in the browser.

## The code

The page is in site/src. rules/ has no vars or views, and holds the claims: start at farm.stet.
game.stet has the state, scene/ draws the hillside, and panel/ is what's beside it. A control that
changes the answer goes through moving.stet, so that Undo knows of it, and that file says when a
drag is over. One that acts on a press, and not a click, has to be listed in double_press.stet. If a
change moves any farm, rules/links.tests fails, since shared links would no longer show the same
walk.

The page uses Stet's look, icons, dialog, toasts and shortcuts, extra/undo for the moves, and
extra/data_table for the arrivals. The summary doesn't use that table, since it's five buttons in a
fixed order, with nothing to sort or filter. The page leaves out the Select in widgets/menus, since
the list of turbines is plain text, and the browser's own moves the edge at each arrow key.
