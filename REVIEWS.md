# Reviews

## 2027-01-09, of commit 9fef392

I read the rules, their claims and the page's code, and played the released site in Chromium, by
mouse, keys and emulated touch. No real phone, other browser or screen reader was tried.

These were all right: about 1,600 random steps on random walks, against a model of Undo and of the
score, with reloads and with pages really woken by Back; a whole walk and its summary; storage that's
blocked or full; odd links; keys with Caps Lock, a Russian layout, the help open or the arrivals in
focus; Enter held on a clue; and a double tap whose second half lands on the lock or the reveal.

### Bugs

**1. On a phone, a double tap on "Watch again" changes the answer.**
- Input: a touch screen of 390 by 844, walk 7, Open Meadow. After the gust, set the arrow to 252°.
  Scroll to the bottom of the page, and tap the middle of "Watch again" twice, 0.1 s apart.
- Right answer: the gust plays again, and the arrow is still from 252°. Watching is no move, and a
  double tap on a clue already leaves the arrow alone.
- What it did: the gust played, and the arrow was from 40°. Locking it and picking B then gave 30
  points, and not 100. Undo mends it only if the player notices before the lock. At 390 by 800 the
  same happens with the page scrolled down 250 pixels.
- The pick can change too. At 375 by 553, on Open Meadow of walk 5, take both clues, lock 252° and
  pick C. Scroll to the bottom, and tap "Watch again" twice. A is now picked.

**2. Ctrl+Z stops working after a drag on the locked slider that ends outside the window.**
- Input: a mouse, at 1280 by 800, walk 7, Open Meadow. Lock 252°, and pick B and then A. Press on the
  arrow's slider, which is now disabled, drag past the window's right edge, and let go. Press Ctrl+Z.
- Right answer: B is picked, since no drag is under way and the help is closed.
- What it did: A stayed picked, though Undo was enabled. Ctrl+Z did nothing after a further pick by
  key either. It worked again after a click on the page.

**3. One diagonal swipe on the arrow's slider is many moves.**
- Input: a touch screen of 390 by 800, walk 7, Open Meadow, with the page at its top. Set 252°. Swipe
  from (180, 635), which is on the slider, to (280, 535) in ten equal steps. It reads 309°. Undo.
- Right answer: 252°, since the ticket and README.md say that a whole drag on that slider is one move.
- What it did: 294°, and further presses gave 264°, 248°, 218°, 202°, 187° and only then 252°. I saw
  this only at just 45°, in both directions that I tried. Swipes to (280, 536) and (280, 533) were one
  move each.

### Known gaps, for the owner to decide

- **A scroll that starts on the arrow's slider turns the arrow.** At 390 by 800, a swipe straight up
  from (120, 635) scrolled the page and changed 252° to 65°. One Undo mends it. An interrupted drag on
  the hill is put back by itself. Should this one be?
- **Undo stops at the lock,** though the ticket says "back to my first". So a slip that's noticed only
  after the lock stands. README.md and the help say so, but the owner hasn't ruled on it.
- **The clues, followed exactly, can still cost arrow points.** On The Liar's Spur of walk 196 they
  cost 30 and give 280°, where the wind is 285°, so the arrow earns 66 before their price. README.md
  counts 32 such farms. The warning about rounding shows only in the replay. On the six farms that are
  5° out, the working's wind still points to the right hidden turbine.
- **Nothing says when the browser can't save.** With storage blocked or full, a reload on Old Iron
  went back to Open Meadow and from 100 points to 0. The owner has accepted losing a clue this way.
  Should a player be warned that the whole walk can go?

## 2027-01-09, second review, of commit b0b88c3

The code is as the first review saw it. I played the released site in Chromium, and looked at what
that review doesn't list: phones on their side, pinching, the gauge, and drags that lose their end.
Touch and screen sizes were emulated. No real phone, other browser or screen reader was tried.

These were all right: 300 whole walks against my own fit to the labels, for the wind, the first
hidden turbine, the points and the summary; Back to a page that isn't cached; a fragment in the
address; sorting the arrivals; the help or the right button in the middle of a drag; dark mode; and
overflow with larger text. No press on those walks took over 40 ms. The gauge's pulls were within 4°
of mine on all but six of their 1,500 farms. I worked out the worst shape's pull again from the true
wind, and the gauge was right, so I put those down to the rounding of the starts.

### Bugs

**1. A player who zooms in on the hill is trapped there when the gust ends.**
- Input: a touch screen of 390 by 664, walk 7, Open Meadow. Tap "Let the wind come". While the gust
  plays, spread two fingers on the hill until it fills the screen, at about 2.6 times. When the gust
  has ended, pinch to zoom out, or swipe to reach the panel.
- Right answer: the page zooms out or scrolls, as it did a moment before. The player has to reach
  "Lock in the arrow" to go on.
- What it did: the pinch and the swipes drew arrows, and the view never moved. Swipes from all four
  edges, a double tap and a reload all left it there, with no control in sight. The same happens at
  844 by 340, at 2.5 times, where the starts are small enough to invite a zoom.
- With no zoom, trying to zoom in after the gust replaces the arrow: 252° became 90°.

**2. On a small phone held sideways, most of the farm is out of view, and the hill blocks scrolling.**
- Input: a touch screen of 568 by 320, walk 7, Open Meadow. Tap "Let the wind come", and watch. Then
  try to scroll down to "Lock in the arrow".
- Right answer: every start can be seen, since the game is watching their order, and the panel can be
  reached. At 640 by 320 the whole hill fits, with the panel beside it.
- What it did: the hill was 454 pixels high. Only the starts of turbines 1, 5 and 7 of the eight
  could be read. After the gust, only a swipe from the header scrolled. A slow one went 33 pixels,
  and a flick stopped at 105 to 145, where the hill fills the screen and every swipe draws an arrow.
  A reload doesn't help. Only a much harder flick, or turning the phone upright, got to the panel.
  The hill is taller than the screen at 598 by 300 and 639 by 320 too.

**3. On a phone, a double tap on "Show arrivals on the hill" changes the pick.** It's like the first
review's bug 1, on another control.
- Input: a touch screen of 390 by 664, walk 7, Old Iron. Set 14°, take the first clue, lock, and pick
  C, which is right. Scroll to the bottom, and tap the switch itself twice, 0.1 s apart.
- Right answer: C is still picked. The ticket says that using a switch is no move.
- What it did: A was picked.
- A double tap can move the clock too. At 375 by 553, at the bottom of the page on walk 5, one on
  "Let the wind come" skipped to 1.4 s and paused there, so the first starts were never watched.

**4. If the page is left in the middle of a drag, the arrow then follows a mouse that isn't pressed.**
- Input: a mouse, at 1280 by 800, walk 7, Open Meadow, opened from another page. Drag on the hill from
  (300, 400) to (600, 302), which reads 252°. Go Back before letting go, let go, and go Forward. Move
  the mouse to (300, 600), press Ctrl+Z, and then move to "Lock in the arrow" and click it.
- Right answer: the arrow doesn't turn while no button is down, and Undo works, since no drag is under
  way.
- What it did: the arrow turned to 0° as the mouse moved, and Ctrl+Z did nothing. It went on turning
  on the way to the button, and 278° was locked for good.

### Known gaps, for the owner to decide

- **The letters don't pick while the list of turbines has the focus,** as it does after laying the
  edge with it. On walk 7, lock 252°, pick A, use the list, and press B. The list shows B, but A stays
  picked, and the reveal gives 70. `P` and `?` do nothing there either, though the help lists them.
- **A short slide of the edge is a pick, even with a mouse.** On walk 7, lock 252°, pick B, and drag
  25 pixels from A's letter at 1280 by 800. The edge stays, and A is picked. At 2560 by 1440, so does
  a drag of 50. Should a mouse have as much room to wobble as a finger?
- **The sentence under the gauge ignores the delays.** On The Liar's Spur of walk 6338, the shape
  pulls +55° and the delays −104°. An arrow of 164° follows the early starts to the late ones exactly,
  and is told "You leaned the other way". The bars are right.
- **With forced colors, as in Windows' high contrast,** the gauge's bars and the colors in the replay's
  key vanish, so nothing says which of the three arrows is which.
- **"Take a new walk" replaces the finished one in the history.** Back doesn't return to its summary.
  The answers are kept, but only a player who knows the walk's number can get to them.
