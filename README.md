# Golf in Invisible Ink

A golf course is drawn on a blank sheet in lemon juice. Your brass ball is warm, so the paper browns
along its track and shows slivers of walls, hills, hollows, sand, and arrows that point at the hole.
A round is six sheets.

It's a web page written in Stet. Stet's pages are experimental, and this one has been tried only in
Chromium.

    stet run --watch    # serves the page, and prints its address
    stet prove          # proves the claims
    stet test           # runs the tests, which need Node 22.15 and Chromium
    stet release        # writes the site to site/dist

## How to play

- **Putt** by dragging back anywhere on the paper and letting go. A long putt shows more, and a slow
  ball browns a wider track. A fast one skips over the hole. Escape calls off a putt.
- **Guess** between putts, with the Wall, Slope and Hole pencils. Ruler lines are for following
  arrows, and aren't judged. Erase and Undo work on marks, and never on strokes.
- **When the ball drops,** the whole sheet warms and your guesses are judged.
- **By keyboard,** the arrows aim or move the pencil, and Space putts or draws. The page's help has
  the rest.

The address names the round, so a friend who opens it gets the same six sheets. The browser keeps
the last twelve rounds that you played, and a reload doesn't take back a putt.

**Scores.** Par is 4, plus 1 for each half a sheet's width of the way to the hole. The sheet counts
as 300 by 200 mm. A wall line scores the share of its length that's within 6 mm of a wall, and a
slope line the share that's on a slope. A cross within 5 mm of the hole's center scores 100%, and
loses 2 for each further millimeter. The card's Pencil column is the mean over the kinds that you
guessed. What you draw on browned paper doesn't count, and nor does a cross once any of the hole
has shown.

## The rules that it keeps

The claims are in site/src/rules. They hold for calls that return, and none covers the handlers or
the drawing, which have page tests.

**The course is fixed before the first stroke.**
- Proved: no putt or pencil mark changes it, and it's always the one that the generator gives for
  the round's number and the sheet, in a resumed round too.

**Revealed ink is truthful.**
- Only tested. The course is drawn from the layout that the ball rolls on, and shows through a mask
  of where the ball has been. Page tests read pixels back for the walls, slopes, sand, arrows and
  hole, and for paper that should still be blank.
- Proved: no point of a track overlaps a wall or the paper's edge, and the points are at most a
  ball's radius apart, which is too little to hop a wall.
- Only tested: how the ball bounces, turns, slows and drops.

**Pencil guesses never affect the ball.**
- Proved: whatever is penciled first, a putt takes exactly the same track. Marks can't be changed
  once the ball has dropped.

**The generator rejects any layout without a ball-wide passage.**
- Proved: every course has a chain of overlapping discs from the tee to the hole, and at every point
  in them the ball is on the paper and overlaps no wall. Points are whole units of 1/40 mm.
- Only tested: that the generator ever accepts a layout, and that holes can be finished in spite of
  slopes and sand. It wants room to spare, so it also rejects passages that the ball would only just
  fit through.

**Each putt adds exactly one stroke.**
- Proved: until the ball drops, a putt adds one stroke and starts where the ball lay. After that it
  does nothing. The pencil adds none, and moving to the next sheet keeps the count.
- Only tested: that one gesture is one putt, and an interrupted one is none.

Judging guesses, par, the scorecard and saving are only tested. The sounds run in the tests, but
nothing checks how they sound.

## The code

| In site/src | |
|-|-|
| rules/ | The course and its generator, the physics, the pencil and the scores. It has no vars or views. |
| picture/ | Drawing on the canvas. browning.stet has the mask. |
| game.stet, hand.stet | The round's state, and the player's gestures. |
| The other files | Views, keys and sound. |

A saved round is its number and its shots. So a change to the generator or the physics changes
rounds in progress and shared links, and should come with a new storage key.

It uses Stet's look, icons, dialog, toasts, tooltips, shortcuts, data_table and undo. It leaves
extra/zoomable, whose drag would compete with putting and drawing. The whole sheet always fits the
screen instead, and is turned on end on a phone.
