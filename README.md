# The Harlequin's Coat

This is a puzzle for the browser, about seeing why something can't be done. You sew the ten ragged
panels of a coat from diamonds, around buttons and patches that are already stitched down. Each
diamond covers two triangles of cloth, and is colored by the way it points. After every stitch, the
page says whether the panel can still be finished. If it can't, you're at a dead end, and can ask to
see the pocket of cloth that's to blame. A finished panel tilts into a landscape of stacked cubes,
and at the end the whole coat does. There's also a box of 2,997 more panels, called remnants, to sew
and to share.

The page is HTML and SVG, and has no server of its own. It's written in Stet, whose pages are
experimental, and it has been tried only in Chromium.

## A first game

You need Stet, and Node 22.15 or later. In this folder, run:

    stet run --watch

1. Open the address that it prints, which is http://127.0.0.1:8080. If nothing has been saved in
   your browser, you see the bare left cuff, and "Can be finished, with 22 diamonds to go".
2. The cuff's top row has just two triangles. Click just inside the bottom edge of the right one.
   That sews a crimson diamond, and the page says "Dead end".
3. Press "Show the trouble spot". The row's left triangle turns purple, and the page says "One
   purple triangle has no free neighbor to pair with." Your diamond took the only one that it had.
4. Press "Hint". The crimson diamond goes, and the page says "The hint unpicked 1 diamond that stood
   in the way."
5. Click where the top row's two triangles meet. That sews a teal diamond, and leaves 21 to go.
6. Press H 21 times, for a hint each time. The page says "Finished!" and "1 dead end · 22 hints",
   and the cuff tilts into cubes. To try for a star, press "Start over" and sew it by yourself.

## What's on the page

- **The bench** is the main part of the page, which holds the open panel.
- **The cloth** is that panel's triangles. **The cloth's frame** is the unmarked rectangle that it's
  drawn in, which includes the empty space around it. A finger anywhere in the frame is on the
  panel.
- **The tally,** under the panel's title, counts its dead ends and hints.
- **The tools** are the buttons by the title: Undo, Redo, Hint, Pins and Start over, and on a
  remnant, Copy link.
- **The verdict** is the strip that says whether the panel can still be finished.
- **The small coat** is the picture of all ten panels, beside the bench or, in a narrow window,
  below it. Press a panel there to open it. They're numbered roughly from easy to hard.

## The rules

### Sewing

- **Sew** by pressing where two triangles meet, or drag to sew a run. Press a diamond to unpick it.
  On a keyboard, the arrows move, R turns the diamond, and Enter sews or unpicks.
- **At a dead end,** "Show the trouble spot" (T) numbers some triangles in purple, and all of their
  free neighbors in white. There's always one white too few. A drag stops at a dead end.
- **A star** goes to a panel that's finished with no dead end and no hint. Undo doesn't take back
  those counts, and coming back to a dead end by Undo or Redo doesn't count it again.
- **Undo** goes back up to 1,000 moves. It lasts until you leave the panel, reload or start over, or
  another tab changes that panel.
- **Start over** clears the panel's diamonds, pins and counts. It always asks first, since it can't
  be undone.

### Pins

A pin keeps a diamond sewn. A diamond stays sewn for as long as it's pinned, and a pin is always in
a sewn diamond.

- **Pin** with the Pins tool. While that's on, a press or Enter pins or unpins a sewn diamond, and
  nothing is sewn by hand. It's off whenever a panel opens. P pins or unpins the diamond under the
  cursor, with the tool on or off.
- **Pressing a pinned diamond** with Pins off leaves it sewn, and the page says that it's pinned.
- **Pinning and unpinning are moves,** for Undo and Redo. They never sew or unpick, count as neither
  hints nor dead ends, and cost no star.
- **Pins show** on flat cloth, which includes the whole coat laid flat, but not on the small coat or
  the cubes. Pinning doesn't tilt a finished panel that was laid flat.

### Hints

- **A hint** (H) sews one diamond, or at a dead end unpicks those that are in the way. One press of
  H takes one hint, however long it's held.
- **It chooses what to unpick** by keeping each pinned diamond that it can, from the oldest on, and
  then each of the others that it can, from the oldest on. So none that it unpicks could be put back
  without a dead end. It doesn't always unpick the fewest diamonds or take out the fewest pins,
  since it may give up many newer ones to keep a single older one.
- **It asks before it takes out a pin,** which it does only if the pinned diamonds make a dead end
  by themselves. It says how many it would unpin and unpick, and for two or more, it adds that you
  may lose fewer by choosing for yourself. After a yes, Undo brings back both the diamonds and the
  pins. On a no, nothing changes and no hint is counted.

### Remnants

A remnant is a panel that's no part of the coat. They're numbered 1 to 999 in each of three grades,
and a grade and a number give the same cloth to every player. No two are alike. Each is one ragged
piece with at least one button and one patch and no other holes, no wider than the waist and no
taller than a sleeve. It plays just as a coat panel does, but never counts toward the coat.

| Grade | Diamonds to sew | Traps |
|-|-|-|
| Easy | 20 to 30 | 1 to 5 |
| Medium | 45 to 55 | 6 to 14 |
| Hard | 70 to 85 | 20 or more |

On the bare cloth, sew any triangle that has only one free neighbor, until there's none. Those
forced diamonds are at most a third of the total. A trap is a diamond that then fits, but would make
a dead end.

- **Choose** one from "Remnants", by the small coat or under the finished one. Pick a grade, and
  type a whole number from 1 to 999 or press "Surprise me". That opens an untouched one, with no
  diamonds, dead ends or hints, and never the one that's open. A finished remnant offers its grade's
  next unfinished number, going round after 999, or the box if there's none.
- **Share** one by its address, which ends like `?remnant=hard-42`. "Copy link" copies that, or
  shows it if the browser won't. A link carries no work. An address that doesn't name a remnant in
  just that way says so, and shows the coat.
- **Back and Forward** move between the remnants and the coat. That ends Undo, and withdraws the
  question if Start over was asking it.
- **The box** lists every touched remnant, by grade and then number, as begun, finished or starred.
  It counts each grade's finished and starred ones, and a starred one counts as both.

### Slips of the hand

- **A press on the cloth does nothing for half a second** after a dialog closes, or after a press on
  the small coat picks a panel.
- **Picking a panel,** by one press or a double one, changes no diamond, pin or count.
- **While a finger rests on the panel,** whenever it landed, no other press sews, unpicks or pins.
  That goes for another finger, a pen and a mouse, on the cloth and on Undo, Redo, Hint and Start
  over. Keys still work.
- **No move shifts the flat cloth or the tools,** at any width from 320 up, for counts up to 999.

### Saving

- **Your diamonds, pins and counts** are saved in the browser, outlast a crash, and are shared by
  its tabs. The coat has one save and the remnants have another, and these rules hold for both.
- **A save that's been edited** keeps every part that can be read, and the diamonds that fit. A pin
  that's junk, or has no diamond under it, is dropped, and nothing else is lost.
- **A saved count** that isn't a whole number from 0 to 4,294,967,295, where counting stops, is read
  as 1, so it earns no star. A dead end that a save left uncounted is counted if a move that sews or
  unpicks ends there.
- **A save from before pins** opens with none.

## Limits

- The trouble spot is always a true reason, but after sewing on past a dead end it may not be the
  smallest.
- If two tabs save within a few milliseconds of each other, one move may be lost.
- A save that isn't JSON at all is passed over without a word. Its text is kept under the key
  harlequin-coat.unread or harlequin-remnants.unread.
- A tab that was opened before pins came doesn't drop them. Once a newer tab has saved the coat, or
  the remnants, the old tab's moves on those aren't saved, and it warns that they couldn't be.
- A swipe that starts in the cloth's frame is a drag, and may sew. To scroll, start outside the
  frame.
- In the box of remnants, two clicks that the browser doesn't count as a double click are two
  presses, and the second may land on a tool.
- The arrows, R, Enter and P act on the cloth only while it has the focus, which a click on a button
  or the tilt takes away.
- Stars can be forged, by editing a save's counts to 0.

## What's proved

A proof covers every input, where a test tries only some. The files below are in site/src/rules, and
"always" means short of running out of stack or memory.

These are proved for any cloth, and not just for the ten panels.

| What's proved | Where |
|-|-|
| Each diamond covers exactly one upward and one downward triangle, which share a side. | grid.stet |
| Two triangles count as neighbors if, and only if, they have just two corners in common. | ../shapes/plane.stet |
| No sewn diamond overlaps another, or hangs off the cloth. | panel.stet |
| A dead end always comes with a set of free triangles and exactly their free neighbors, of which there's one too few. | outlook.stet |
| The check always gives an answer. It finds a dead end if, and only if, no way of sewing could finish the panel. | outlook.stet, pocket.stet |
| A hint leaves the panel possible to finish. There's always a hint, unless the panel is finished or its bare cloth never could be. | hint.stet |
| A hint unpicks only at a dead end, and names exactly what it unpicked. Putting any of those back would make a dead end again. | hint.stet |
| A hint unpicks a pinned diamond only if it makes a dead end even with just the pinned ones that stay. The diamonds that stay keep the order they were sewn in. | hint.stet |
| A hint that sews gives a true reason: one of its triangles had no other free neighbor, or else every free triangle had a choice. | hint.stet |
| Every way of finishing a panel takes the same number of each color. | colors.stet |

These are proved of each move, on any panel or remnant and whatever was saved. That a press or a key
makes the right move, and that the result is saved, is only tested.

| What's proved | Where |
|-|-|
| A move always ends without a panic. Sewing or unpicking changes just that diamond, and is refused only if it doesn't fit, isn't there or is pinned. | work.stet |
| Hint works on any unfinished panel, even one from an edited save, and leaves it possible to finish. | work.stet |
| A pin is always in a sewn diamond. Pinning or unpinning changes just that pin, and no diamond or count. It's refused only if there's no such diamond to pin, or no such pin. | work.stet |
| Sewing and unpicking change no pin, and lose no pinned diamond. A hint adds no pin, and takes one out only if the pinned diamonds make a dead end by themselves. | work.stet |
| Undo brings back exactly the diamonds and pins from before the last move, and Redo those from after it. | work.stet |
| Each hint is counted once, and so is each stitch that makes a dead end where there was none. No move lowers a count. | work.stet |
| A fresh panel can earn a star. A move costs that star if, and only if, it takes a hint, or sews or unpicks and leaves the panel at a dead end. | work.stet |
| The text that's saved reads back as the same diamonds, pins and counts. | progress.stet, box.stet |
| No panel is started over until the player has said yes to a question. That the question was about starting over that same panel is only tested. | ../app.stet |

These are proved of the remnants. They take it that cutting one ends without a panic, which a test
shows for all 2,997.

| What's proved | Where |
|-|-|
| Every remnant can be finished. | pattern.stet |
| The name in a link reads back as its remnant, and no other text does. | remnant.stet |
| The box keeps a remnant's work exactly, and changes no other remnant's. | box.stet |
| A remnant is untouched if, and only if, it shows no diamonds, dead ends or hints. A touched one is finished when its cloth is covered, and starred if it also has neither count. | box.stet |
| "Surprise me" chooses among exactly the grade's untouched remnants, less the open one. | box.stet |
| The next remnant is the grade's first unfinished number, going round. There's one unless all are finished. | box.stet |

**No way of finishing tears the cubes:** diamonds that meet on flat cloth still meet when it tilts.
It's proved, in site/src/cubes/terrain.stet, that if one way of finishing a panel has no tear, then
none has. A test finds that one way for each panel, each remnant and the coat. The proof takes it
that building the cubes ends without a panic, and doesn't say that every diamond gets a face. Both
are tested on random finishes of the coat, and on one finish of every remnant.

These are checked as the page is built:

- Each of the ten panels can be finished. A chart that can't be stops the build.
- The page saves nothing except by a move, by Start over or by opening a panel. The claims that say
  so are in site/src/app.stet.

## What's only tested

These are tested on every one of the 2,997 remnants:

- It meets its grade, and has the shape and size given above.
- No other has its cloth or its outline, even turned or flipped.
- It's still the remnant that was first released.

The rest is tested on chosen or random cases:

- The proofs stop at game.stet. Tests show that it passes the open panel's work to a move, saves
  what comes back, leaves the work alone when a panel is opened, and clears Undo and a hint's marks
  just when it should. They also show that it follows the address, and keeps the coat's work and the
  remnants' apart.
- A hint goes by the diamonds' age, as Hints says. It asks before it takes out a pin, in true words,
  and takes only those that were asked for. Holding H takes one hint.
- Nothing is sewn by hand while Pins is on, and it's off whenever a panel opens.
- The rules under Slips of the hand hold, with emulated fingers and an emulated pen. The cloth and
  the tools are measured at every width from 320 to 1,300, for three titles.
- Work is kept in the browser's storage, rescued from a damaged save, and carried on from an earlier
  version's save. The test of a crash only checks that the coat isn't kept where a crash could take
  it.
- Undo and Redo work over several steps, and Undo stops at 1,000.
- No cloth lies under a patch, a button or another panel.
- No smaller part of a trouble spot is short of neighbors, which is tested on all ten panels, with
  spots of up to 26 triangles.
- The cubes match the diamonds before they tilt.
- The page draws and says what the rules found, and adds up the coat's counts and stars and the
  box's list and counts. Its buttons, gestures and keys work, and the first game above goes as
  shown.
- With 200 finished remnants saved, the page or a remnant opens within a second.

## Working on it

    stet test           # runs the tests, some of which need Chromium
    stet test --scripts # also runs the scripts in test/, on the built page
    stet prove          # proves the claims
    stet release        # writes the site to site/dist

The code is in site/src.

- rules/ has the puzzle, shapes/ has its flat geometry and the gestures, and cubes/ has the
  landscape. None of those has a var or a view. The panels are charts of text in rules/pieces.stet.
- game.stet has the state of play, saves.stet has the two saves, and address.stet has the address.
- views/ draws the page. views/presses.stet decides whether a press counts, and every dialog goes
  through views/dialogs.stet. Each view's styles are beside it, but app.css has how the bench
  shrinks in a small window.
- A file's tests are beside it. A subject that spans several files has its own, such as pins.tests
  or tabs.tests, and player.tests has the helpers that the page tests share. The scripts in test/ do
  what a page test can't, or would take too long over.

rules/bolt.stet cuts a remnant from a seed, and rules/stock.stet lists the seeds that passed
inspection. Links and saved work rely on both, so neither may change what it gives.

The spec functions, and the slow models such as rules/model.tests and rules/inspection.tests, may
look like copies of the code that they check. Keep them apart, or one slip would change both.

The page uses Stet's look, icons, dialogs, toasts, shortcuts and undo history.

- It doesn't use extra/zoomable, since a drag has to sew the cloth or turn the cubes, and not pan.
- It has no tabs, since panels are picked from a picture of the coat, and not from a row. The box
  shows all three grades at once, so a grade is a radio button.
- It doesn't use extra/data_table, since the box is a list of buttons in a fixed order, with no
  columns to sort.
- The verdict and the words on a wrong address aren't toasts, since they have to stay for as long as
  they're true. The verdict also says when a pressed diamond is pinned, since it's by the cloth.
- It has no tooltips, since the tools are labeled in words.
