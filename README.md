# Golf in Invisible Ink

A golf course is drawn on a blank sheet in lemon juice. Your brass ball is warm, so the paper browns
along its track and shows slivers of walls, hills, hollows, sand, and arrows that point at the hole.
A round is six sheets.

It's a web page written in Stet. Stet's pages are experimental, and this one has been tried only in
Chromium.

    stet run --watch    # serves the page, and prints its address
    stet prove          # proves the claims
    stet test --scripts # runs the tests, which need Node 22.15 and Chromium
    stet release        # writes the site to site/dist

## How to play

- **Putt** by dragging back anywhere on the paper and letting go. A long putt shows more, and a slow
  ball browns a wider track. A fast one skips over the hole. Escape calls off a putt.
- **Aim** by the dotted green line, which shows the way that the ball will roll. It bends on slopes
  and falls short in sand. It ends in an *open ring* where the ball will rest, in a *filled ring*
  where it will drop, or in an *arrowhead* where it will first bounce off a wall or the paper's edge.
  What happens after a bounce is yours to judge.
- **Guess** between putts, with the Wall, Slope, Sand and Hole pencils. Ruler lines are for
  following arrows, and aren't judged. Erase and Undo work on marks, and never on strokes. Undo goes
  back 100 steps at most, and no further than the last putt. While a line or a cross is under way it
  takes only that, and while the eraser is down and has rubbed something out it only puts that back.
  Either way the gesture ends.
- **When the ball drops,** the whole sheet warms and your guesses are judged. The ink that you
  charted turns blue, and a good chart earns strokes back.
- **By keyboard,** the arrows aim or move the pencil, and Space putts or draws. The page's help has
  the rest.

**A drag that's called off** adds no stroke and changes no mark, with any tool.
- Escape calls one off, and so does picking up another tool.
- A second finger on the sheet calls off the first finger's drag, and nothing new starts by finger
  until every finger has left the sheet. A finger doesn't disturb a drag by mouse or pen.
- A drag is called off if the phone turns, or the sheet changes size. An aim or a line that's made by
  keys carries on.
- A drag is called off if the sheet goes, as it does when the browser's graphics restart. Nothing
  putts, draws or erases until it's back, and an aim or a line that's made by keys waits. The sheet
  and the key come back by themselves.

The address names the round, so a friend who opens it gets the same six sheets. The browser keeps
the last twelve rounds that you played, finished or not, and a reload doesn't take back a putt. If
the browser won't save, the page says so, and the game lasts only until the next reload.

**The hole has shown** once some one spot of it is browned. Its flag and rings don't count. That one
rule decides whether a cross is a guess, when it's set, and when the aim's line feels the hole. In a
saved round the sheet that's showing goes by it too, and earlier sheets keep their scores.

**The line knows only what the heat has shown.** It feels a slope or sand where the paper under the
ball's center is browned, a wall where the spot that the ball would touch is browned, and the hole
once any of it has shown. Everywhere else it runs as on bare paper, and it takes no notice of the
pencil. Even the softest bounce ends it. Each ending is centered where the ball's center will be.
The line has one look throughout, on blank paper and on browned. The ball's side can clip a hidden
wall even where the line stays on browned paper.

**The heat sets the pencil.** A stretch of a Wall, Slope or Sand line is set when a later putt
browns the blank paper that it was drawn on. The cross is set when a putt first shows any of the
hole. What's set looks baked in, can't be erased or moved, and is judged whether it's right or wrong.
The eraser takes all the rest of a line that it touches. Ruler lines are never set, and nor is a line
or a cross that was drawn on browned paper, or a cross that was placed once the hole had shown.

**At the paper's edge** a Wall, Slope or Sand line stops, and goes on from wherever the drag comes
back. It's still one line, to Undo and to the eraser. A Ruler line keeps its direction and ends at
the edge. A cross that's let go off the paper isn't placed, and the eraser rubs nothing there.

**Par** is 4, plus 1 for each half a sheet's width of the way to the hole, with no diagonals. The
card shows it for the sheet in play, but its totals cover only the sheets that have been holed.

**The Chart** counts how much you found. The sheet counts as 300 by 200 mm.
- Only what you drew on blank paper is a guess, and a cross isn't one once any of the hole has
  shown. Paper counts as browned once it's 14% of the way from blank to brown, so a guess on the
  faintest fringe of a track is still a guess. A line is kept as points 1.5 mm apart, and the heat
  sets it by those. So between two points that were both on browned paper none of it is a guess, and
  the eraser takes the piece between a set point and a loose one.
- A stretch of Wall, Slope or Sand line is right within 6 mm of ink of its own kind, and wrong
  elsewhere. Ink is *charted* where it lies within 8 mm of a right guess of its kind, and was itself
  still blank when that guess was drawn.
- Walls gain 1 point for each 10 mm charted, along their middles. A post is 10 mm of wall, at its
  center. Slopes and sand gain 1 for each 200 square mm charted.
- Each kind loses 1 point for each 200 square mm of the sheet within 8 mm of a wrong guess of that
  kind.
- In each gain and each loss a place counts once. Each is measured to within a quarter of a point,
  and rounded to the nearest.
- A cross within 5 mm of the hole's center is 100% right, and 2% less for each further millimeter.
  It gains a tenth of that, rounded down, and never loses.
- The Chart is the gains less the losses, and never below 0.

**Net.** Each full 15 points of a sheet's Chart earns one stroke back, three at most. Net is the
strokes less those, and never below 1, so no more are earned than that allows. Spare points don't
carry over. The last sheet's headline is the round's, with the total strokes and the total net.

**In a round that was saved before there was a Chart,** the sheet that's showing is judged the new
way. A sheet that you'd moved on from keeps its old percentage or dash in the Chart column, adds
nothing to that total, and has its strokes as its Net.

## The rules that it keeps

The proofs are in site/src/rules. They all leave three things to the tests:
- The page itself: that it passes on what you did, and draws and saves what the rules give it.
- Which paper counts as browned.
- That the rules always give an answer, and never crash or hang.

**The course is fixed before the first stroke.**
- Proved: it depends only on the round's number and the sheet. No putt, pencil mark or reload changes
  it, and the next sheet is from the same round.

**Revealed ink is truthful.**
- Only tested: that the ink has the right place and size. Page tests read pixels back on 13 courses,
  which cover all six sheets, flat and on end. They look 0.3 mm to each side of the edges of the
  walls and the hole, just inside and outside the sand and the slopes, along the arrows, and over
  open ground.
- Only tested: that a sliver has the finished sheet's ink, and that paper away from the tracks stays
  blank.
- Only tested: that the ball meets walls, slopes, sand and the hole at those same edges and nowhere
  else, and how it then bounces, turns, slows and drops. It bounces off the face that's inked, even
  where walls join, and stops on a steep slope only if a wall or an edge holds it up.
- Proved: the ball never overlaps a wall or the paper's edge. It moves at most its own radius at each
  step, which is too little to hop a wall.

**The hole counts as shown only when some of it is browned.**
- Proved: until some spot of the hole is browned, no cross is set, and a cross that's placed on blank
  paper is measured.
- Only tested: that it isn't late. A slow model looks all over the hole, and finds its brownest spot
  under 14.5% for as long as it counts as hidden.

**Only the ball's past tracks reveal the course, and aiming doesn't.**
- Proved: a filled ring is always in the hole, and appears only once some spot of that is browned.
- Only tested: that the aim's line gives away nothing else. It's the same on two courses that differ
  only in what's hidden, and a sliver doesn't give away the rest of its wall, slope or sand. One step
  of this is proved: when the line looks up the ground and the walls, it's given none on blank paper.

**The aim's line is the ball's track, until the ball bounces or meets something hidden.**
- Only tested, point for point on random courses, along with which ending it has. Page tests read
  the endings back, aiming by mouse, keys and finger.
- No ending is a promise if any of the ball would cross blank paper. Even a filled ring can then miss.
- Only tested: that aiming changes no stroke, mark or score.
- Measured by hand: a repaint while aiming took about 2 ms after 30 putts, and 12 at worst. A hole
  that has only just been missed adds 2 ms, or 7 after 150 putts. That was in Chromium on a desktop,
  and no real phone has been tried.

**Pencil guesses never affect the ball.**
- Proved: a shot takes exactly the same track, whatever is penciled first.
- Only tested: that the page passes on the shot that was aimed, however many marks there are.

**Once a guess is set, nothing removes it or changes how it's judged.**
- Proved: each point that's set stays set, through any putt, drawing or erasing. It keeps its kind,
  its place and the turn that it was drawn on, and no other cross replaces a set one. That holds
  because every change to the marks is checked, and refused if it would alter what's set.
- Proved: no mark can be changed once the ball has dropped.
- Only tested: which points are set, how they and the line between them are judged, and that fair
  changes get through. A plain model follows random drawing, erasing, putting and reloading.
- Only tested: how far Undo goes, a second tab, the baked look, and what the page says.

**Only what's drawn on the paper is judged.**
- Only tested, by drags of each tool that wander over the edges and corners. A line that an earlier
  version drew along the edge is still judged, since a save doesn't say where the hand went.

**The Chart can't be padded.**
- Proved: three kinds of line never raise the Chart: an exact copy of an earlier line, a line with
  no part that's judged right, and a line that's drawn wholly on browned paper.
- Only tested: that a place counts once when different lines go over it, which stretches are right,
  and the size of each gain and loss. A slow model checks those on random courses, and plain geometry
  checks the measuring.

**A chart earns back at most three strokes, and never the last.**
- Proved: each full 15 points earns one stroke, within those two limits, and a sheet's Net is its
  strokes less those earned.
- Only tested: that the card gets each sheet's own Chart, the totals, the headlines, and sheets from
  before there was a Chart.

**Until the ball drops, nothing on the page depends on whether a guess is right.**
- Proved: the sheet in play has no score until the putt that holes it is struck.
- Only tested: that the words and the picture are the same for right guesses and wrong ones, while
  the last putt is rolling too.

**The generator rejects any layout without a ball-wide passage.**
- Proved: every course has an unbroken way from the tee to the hole, along which the ball stays on
  the paper and clear of every wall. Places are measured to 1/40 mm.
- Only tested: that the generator ever accepts a layout, and that holes can be finished in spite of
  slopes and sand. It wants room to spare, so it also rejects passages that the ball would only just
  fit through.

**Each putt adds exactly one stroke.**
- Proved: until the ball drops, a putt adds one stroke and starts where the ball lay. After that it
  does nothing. The pencil adds none, and moving to the next sheet keeps the count.
- Checked by the compiler: the page has just one action that can strike the ball.
- Only tested: that one gesture is one putt.

**A drag that's called off adds no stroke, and changes no mark.**
- Only tested. With each tool, a plain model follows three fingers and the mouse as they come and go
  at random, while the sheet turns, changes size, goes and comes back. The tests have no pen, and no
  real phone has been tried.

**The sheet and the key come back whole after a graphics restart.**
- Only tested. The scripts in test/ crash Chromium's graphics process with the ball at rest, rolling
  and holed, and compare every canvas with what it would have been.
- The browser took 20 to 40 ms to tell the page of a crash. A pull that's let go in that time counts.

**Each Undo takes back one thing at most.**
- Only tested, in the middle of each tool's gesture, by mouse and by keys.

**A reload doesn't take back a putt.**
- Proved: a saved round comes back exactly, with its strokes, tracks, marks and earlier scores, and
  a round that has just been saved is found by its number. The exception is a save with a mark from
  a turn that hasn't been played, which is refused.
- Only tested: that the page never makes such a mark, that it saves after each change, that the
  other eleven rounds are kept, and that the browser's storage gives back what was saved.
- Only tested: that a putt which an earlier version saved keeps its track, even where the physics
  has since been mended.

**A new round doesn't reopen a saved one.**
- Proved: its number isn't that of the round in play, or of any that the browser has kept.
- Only tested: that the buttons use that number.

**What's drawn on browned paper doesn't count.**
- Only tested, apart from the proof above that such a line never raises the Chart. A page test
  finds that what looks browned and what counts as browned agree to within half a millimeter.

The cross's points, the blue ink, the eraser and par are only tested. The sounds run in the
tests, but nothing checks how they sound.

## The code

| In site/src | |
|-|-|
| rules/ | The course and its generator, the physics, the pencil and the scores. It has no vars or views. judging.stet has the Chart, and survey.stet measures for it. forecast.stet works out the aim's line. |
| picture/ | Drawing on the canvas. browning.stet has the mask, charted.stet the blue ink, and aim_line.stet the aim's line. |
| game.stet, hand.stet | The round's state, and the player's gestures. |
| The other files | Views, keys and sound. |

A saved round is its number, marks and shots, and each shot names the edition of the physics that it
was played with. So a change to the physics needs a new edition in rules/forces.stet, and has to
leave the earlier ones as they are. A change to the generator changes rounds in progress and shared
links, and should come with a new storage key. Tests in rules/round.tests and rules/shelf.tests
replay recorded rounds, to notice either. What's set isn't saved: rules/baking.stet works it out
from the putts and each mark's date, and the code calls it "baked".

It uses Stet's look, icons, dialog, toasts, tooltips, shortcuts, data_table and undo. It leaves
extra/zoomable, whose drag would compete with putting and drawing. The whole sheet always fits the
screen instead, and is turned on end on a phone.
