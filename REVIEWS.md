# Reviews

## 2027-01-08, at 88579cb

A second look, where the review below didn't go. Two small bugs, and neither loses saved work or
breaks a rule of SPEC.md. The code hasn't changed since that review, so its two bugs still stand.
Places are (row, column), and each case begins with nothing saved.

### Bugs, worst first

**1. A finger that lands just after a dialog closes doesn't stop other presses, which can cost a
star.**

- Input: on a 1024 × 768 touch screen, open How to play, and tap "Back to the coat". A quarter of a
  second later, rest a finger on the left cuff at (15, 5), and keep it there. Wait 1.5 seconds, and
  with another finger tap where (12, 8) meets (13, 8).
- Right answer: nothing is sewn. README.md says that "a press does nothing while another finger is on
  the panel", and with no dialog first, the same touches do nothing.
- What it did: it sewed the diamond, and counted "1 dead end". Two more taps unpicked it and sewed it
  again, for "2 dead ends". Closing the box of remnants does the same.

**2. At a few window widths, the cloth jumps when a count changes, and the next click sews the wrong
place.**

- Input: with a mouse, in a window of 916 × 800, open the collar. Click where (3, 39) meets (3, 40),
  which is a dead end. Without moving the mouse, click again to take it back.
- Right answer: that diamond is unpicked, as it is at 912 or 960 wide. The cloth shouldn't move under
  the pointer, and banner.css fixes the verdict's height for just that reason.
- What it did: as the tally became "1 dead end", the tools jumped up beside the title, and the top of
  the cloth's frame rose 36 pixels. The second click left the mistake, and sewed (4, 39)–(4, 40) too.
- Of the first stitches that make a dead end, a second click failed to unpick 7 of the collar's 8,
  and 15 of the waist's 24. Hint also moves 150 pixels after its first use, so a second click misses.
- Here it happens from 914 to 920 wide. Other tallies, and a touch screen, move the cloth at other
  widths between 906 and 958, and other fonts may shift those.

### For the owner to decide

- **Should a pen sew while a finger rests on the panel?** Today it does and it doesn't. With one
  finger down, the pen's first press is ignored, and later ones sew and unpick. With two down, none
  does. README.md says that no press does.
- **Should a swipe to scroll be able to cost a star?** At 390 × 664 the cloth's frame takes nearly
  half the screen, and the small coat is below it. A swipe up that starts there sews, and doesn't
  scroll. All five that I tried on the left cuff sewed, and one counted a dead end.
- **Should holding H take hint after hint?** It finished the left cuff, with 22 hints. Holding Enter
  or P on the panel acts only once.
- **Should P work after a click on "Pins"?** The cursor is still drawn on its diamond, but P does
  nothing until the panel has the focus again. Finishing a panel by keys also drops the focus, so
  after Ctrl+Z the arrows don't reach the panel until Tab is pressed.

### What was tried, and held

All of it was on the released site in Chromium, with emulated touch and pen, unless it says
otherwise. No real device, screen reader or other browser was tried.

- All 2,997 remnants, read off the page and judged by a separate solver: size, traps, forced
  diamonds, one piece, no stray hole, no two with the same cloth, and the basket's color counts.
- The cubes' painting order, in a separate copy of the algorithm, for one random finish of every
  panel, every remnant and the coat, from five viewpoints. No far face covered a near one.
- Seven ways through a killed browser, such as two tabs restored at once, a move on the first frame,
  a second crash, and a crash after Start over. No work was lost, though the page may reopen on an
  earlier panel.
- Storage that fills up in the middle of play and is then freed, a frozen tab, and a page that Back
  brings out of the cache after another tab's moves.
- Double clicks and taps where the help's way out lies over Hint or Undo, and where "Unpick it all"
  lies over Start over. The second one never got through.
- Undo and Redo at their limit of 1,000, fourteen odd numbers in the box, Caps Lock, a press while
  zoomed in, a button let go off the panel, no clipboard API, forced colors and large text.
- test/built-page.mjs passes. With the largest save, its slowest step took about half a second.

## 2027-01-08, at fee95e5

Two bugs, and neither breaks a rule of SPEC.md. Places are (row, column), as the keyboard's cursor
speaks them. Each case begins with nothing saved.

### Bugs, worst first

**1. A double tap on the small coat sews or unpicks on the panel that it opens, and can cost its
star.** It happens where the small coat is below the bench: on phones, on upright tablets, and with
a mouse in a window of 800 × 700.

- Input: on a 768 × 1024 touch screen, scroll to the bottom, and tap the right tail's "10" twice,
  120 ms apart.
- Right answer: the right tail opens bare, with "0 dead ends · 0 hints". The player only picked a
  panel, and never aimed at the cloth. README.md already keeps such a press off the cloth after a
  dialog closes.
- What it did: it scrolled to the bench, sewed a diamond, and counted "1 dead end". Undo leaves the
  count, so the star is gone unless the panel is started over.
- At 390 × 844, the same gesture sewed a stray diamond on 7 of the 10 panels. At 390 × 664, with 53
  of the waist's 54 diamonds sewn, picking it that way unpicked one.

**2. Hint says that it "has to" take out more pins than it does have to.**

- Input: on the left cuff, sew and pin (15, 9)–(16, 9), then (13, 7)–(14, 7), then (13, 8)–(13, 9).
  Press Hint.
- Right answer: a question that's true. Only one pin has to go, since without the first diamond the
  panel can be finished, with 20 to go. The page says that more must, and README.md that a hint
  "takes out only the pins that it must". If the oldest is to be kept at any price, the player
  shouldn't be told that there's no other way.
- What it did: it said "the hint has to unpin and unpick 2 of them", and on a yes took out both
  newer ones.
- Before pressing Hint, also sew and pin (13, 10)–(13, 11), (14, 6)–(15, 6), (14, 10)–(14, 11),
  (15, 5)–(16, 5), (16, 6)–(16, 7), (16, 8)–(17, 8) and (17, 9)–(17, 10). It then "has to" take out 9
  of the 10, and does, where the first alone would still do. Undo brings them back, but the hint
  stays counted.

### For the owner to decide

- **Does the ticket's "no more than it must" mean the fewest?** Today age comes first. On the left
  cuff, sew (15, 7)–(15, 8), (15, 5)–(16, 5), (16, 6)–(16, 7) and (13, 7)–(13, 8), and pin the last,
  which makes the dead end. Hint unpicks the second and the third, where the first alone would do.
- **May a hint take out a pin at all?** The ticket says that it leaves them alone. README.md already
  asks this. The page's question worked as README.md describes it, apart from bug 2.
- **Should a save that isn't JSON be passed over in silence?** Change one pin to the bare word
  `moth`, or cut off the save's last character, and the whole coat opens bare, with no warning. The
  same junk pin in the remnants' save loses their work too. README.md gives this as a limit, but the
  ticket says that a junk pin loses nothing else. The coat's text was kept under its .unread key once
  the next move was saved.
- **Is it enough that a tab from before pins stops saving?** README.md's Limits say that it drops the
  pins. With 7e1e848 open beside this version, on the coat, the pins stayed. Instead the old tab said
  "Your changes couldn't be saved on this device", and none of its later moves were saved.

### What was tried, and held

All of it was on the released site in Chromium, with a mouse, keys and emulated touch. No real phone
or screen reader was tried, and the largest saves were left to test/built-page.mjs, which wasn't run.

- 2,354 random steps in two tabs, on the left cuff and on remnants, against a separate solver and
  model: sewing, unpicking, pins, hints, Undo, Redo, reloads and Start over. The diamonds, pins,
  verdicts and counts always agreed, and every hint left the panel possible to finish.
- The whole coat by hand, with a pin in each panel: ten stars, and pins only on the flat coat.
- Nineteen kinds of junk for a pin in each save, such as a lone surrogate, 1e999 and 5,000 nested
  lists. Each lost only that pin.
- Full storage and refused storage, which both warn. A killed browser, a save from before pins, and
  a save that was put back after Start over.
- Shortcuts behind each dialog, double clicks on the help's way out, Back in the middle of a press,
  and odd addresses.
