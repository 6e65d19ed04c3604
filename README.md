# The Harlequin's Coat

A puzzle in HTML and SVG. You sew the ten ragged panels of a coat from diamonds, around buttons and
patches that are already stitched down. Each diamond covers two triangles of cloth, and is colored
by the way it points. After every stitch, the page says whether the panel can still be finished. If
it can't, you can ask to see the pocket of cloth that's to blame. A finished panel tilts into a
landscape of stacked cubes, and at the end the whole coat does.

It's written in Stet, whose pages are experimental. It has been tried only in Chromium.

    stet run --watch    # serves the page, and prints its address
    stet prove          # proves the claims
    stet test           # runs the tests, some of which need Chromium
    stet release        # writes the site to site/dist

## Playing

- **Sew** by pressing where two triangles meet, or drag to sew a run. Press a diamond to unpick it.
  On a keyboard, the arrows move, R turns the diamond, and Enter sews or unpicks.
- **At a dead end,** "Show the trouble spot" (T) numbers some triangles in purple, and all of their
  free neighbors in white. There's always one white too few. A drag stops at a dead end.
- **A hint** (H) sews one diamond. At a dead end it unpicks those that are in the way instead.
- **A star** goes to a panel that's finished with no dead end and no hint. Undo doesn't take back
  those counts. Start over does, and can't be undone.
- **Pick any panel** from the small coat. They're numbered roughly from easy to hard. Your work is
  saved in the browser, but Undo lasts only while a panel stays open.

## The rules that it keeps

These are proved for any cloth, and not just for the ten panels. The files are in site/src/rules.

| What's proved | Where |
|-|-|
| Each diamond covers exactly one upward and one downward triangle, which share a side. | grid.stet |
| No sewn diamond overlaps another, or hangs off the cloth. | panel.stet |
| A dead end always comes with a set of free triangles and exactly their free neighbors, of which there's one too few. | outlook.stet |
| The check always gives an answer, short of running out of stack or memory. It finds a dead end if, and only if, no way of sewing could finish the panel. | outlook.stet, pocket.stet |
| A hint always leaves the panel possible to finish, and unpicks only at a dead end. There's always a hint, unless the panel is finished or its bare cloth never could be. | hint.stet |

These are only tested:

- Each of the ten panels can be finished, and no cloth lies under a patch, a button or another panel.
- No smaller part of a trouble spot is short of neighbors. A smaller spot may exist elsewhere.
- A hint unpicks no diamond that could be put back, and gives the right reason for one that it sews.
- Every way of finishing a panel takes the same number of each color.
- The cubes join without a tear, and match the diamonds before they tilt.
- The page itself: that it draws and says what the rules found, and its gestures, keys, counts,
  stars, Undo and saving.

## The code

In site/src, rules/ has the puzzle, shapes/ has its flat geometry and the gestures, and cubes/ has
the landscape. None of those has a var or a view. game.stet has the state, and views/ draws it. The
panels are charts of text in rules/pieces.stet.

The page uses Stet's look, icons, dialogs, shortcuts and undo history. It leaves out these parts:

- extra/zoomable, since a drag has to sew the cloth or turn the cubes, and not pan them.
- Tabs, since panels are picked from a picture of the coat, and not from a row.
- Toasts, since the verdict has to stay for as long as it's true.
- Tooltips, since the tools are labeled in words.
