# Reviews

## 2027-01-09, of commit 9fef392

I read the rules, their claims and the page's code, and played the released site in Chromium, by
mouse, keys and emulated touch. No real phone, other browser or screen reader was tried.

These were all right: about 1,600 random steps on random walks, against a model of Undo and of the
score, with reloads and with pages really woken by Back; a whole walk and its summary; storage that's
blocked or full; odd links; keys with Caps Lock, a Russian layout, the help open or the arrivals in
focus; Enter held on a clue; and a double tap whose second half lands on the lock or the reveal.

### Bugs

**1. On a phone, a double tap on "Watch again" changes the answer.**
- Input: a touch screen of 390 by 844, walk 7, Open Meadow. After the gust, set the arrow to 252°.
  Scroll to the bottom of the page, and tap the middle of "Watch again" twice, 0.1 s apart.
- Right answer: the gust plays again, and the arrow is still from 252°. Watching is no move, and a
  double tap on a clue already leaves the arrow alone.
- What it did: the gust played, and the arrow was from 40°. Locking it and picking B then gave 30
  points, and not 100. Undo mends it only if the player notices before the lock. At 390 by 800 the
  same happens with the page scrolled down 250 pixels.
- The pick can change too. At 375 by 553, on Open Meadow of walk 5, take both clues, lock 252° and
  pick C. Scroll to the bottom, and tap "Watch again" twice. A is now picked.

**2. Ctrl+Z stops working after a drag on the locked slider that ends outside the window.**
- Input: a mouse, at 1280 by 800, walk 7, Open Meadow. Lock 252°, and pick B and then A. Press on the
  arrow's slider, which is now disabled, drag past the window's right edge, and let go. Press Ctrl+Z.
- Right answer: B is picked, since no drag is under way and the help is closed.
- What it did: A stayed picked, though Undo was enabled. Ctrl+Z did nothing after a further pick by
  key either. It worked again after a click on the page.

**3. One diagonal swipe on the arrow's slider is many moves.**
- Input: a touch screen of 390 by 800, walk 7, Open Meadow, with the page at its top. Set 252°. Swipe
  from (180, 635), which is on the slider, to (280, 535) in ten equal steps. It reads 309°. Undo.
- Right answer: 252°, since the ticket and README.md say that a whole drag on that slider is one move.
- What it did: 294°, and further presses gave 264°, 248°, 218°, 202°, 187° and only then 252°. I saw
  this only at just 45°, in both directions that I tried. Swipes to (280, 536) and (280, 533) were one
  move each.

### Known gaps, for the owner to decide

- **A scroll that starts on the arrow's slider turns the arrow.** At 390 by 800, a swipe straight up
  from (120, 635) scrolled the page and changed 252° to 65°. One Undo mends it. An interrupted drag on
  the hill is put back by itself. Should this one be?
- **Undo stops at the lock,** though the ticket says "back to my first". So a slip that's noticed only
  after the lock stands. README.md and the help say so, but the owner hasn't ruled on it.
- **The clues, followed exactly, can still cost arrow points.** On The Liar's Spur of walk 196 they
  cost 30 and give 280°, where the wind is 285°, so the arrow earns 66 before their price. README.md
  counts 32 such farms. The warning about rounding shows only in the replay. On the six farms that are
  5° out, the working's wind still points to the right hidden turbine.
- **Nothing says when the browser can't save.** With storage blocked or full, a reload on Old Iron
  went back to Open Meadow and from 100 points to 0. The owner has accepted losing a clue this way.
  Should a player be warned that the whole walk can go?
