# Reviews

## 2027-01-08, a second review, of commit d7e1cc5

This looked where the review below didn't, at the same code. There are two more bugs, and three
things for the owner to decide. Each was seen in the released page, in Chromium. Cases start afresh
on the first sheet of round 1 unless they name another, with places and degrees as below.

### Bug: after a graphics reset the sheet stays blank, and putts still count

- **Input.** Putt 252 degrees at 84%. Then have the browser restart its graphics process, as it does
  when a graphics driver resets. I sent DevTools' `Browser.crashGpuProcess`, in a Chromium that was
  started with `--enable-gpu --use-gl=angle --use-angle=swiftshader --enable-unsafe-swiftshader
  --ignore-gpu-blocklist --enable-gpu-rasterization`. The canvas gets `contextlost`, and then
  `contextrestored`. Putt 160.4 degrees at 12%, twice.
- **The right answer** is the sheet as it was, once the browser has given the canvas back. SPEC.md
  says that the paper browns along the ball's track, and that the whole sheet warms when it drops.
- **What it did.** The track, the ink, the tee and the ball vanish, and so do the key's pictures.
  The page says nothing. Aiming reads "Power 12%" with no line, and each unseen putt costs a stroke.
  When the ball drops, the sheet is still blank, but for a blue bar wherever a wall was charted.
  A reload or a change of the window's size brings the sheet back, with those strokes counted.
- **How often** a real device does this, I couldn't measure.

### Small bug: one Undo takes two lines, and the finished one can't be got back

- **Input.** Press W, Right, Space, Right four times, and Space, which finishes a line. Press Down,
  Space, and Left four times, so that a second line is under way. Press Ctrl+Z once.
- **The right answer** is that just the second line goes. The help calls that key "Undo a mark", and
  the second line is the last mark on the sheet.
- **What it did.** Both lines go, from the sheet and from the save, and there's no Redo. Ctrl+Z
  during a mouse drag does the same. A test in keys.tests expects Undo to take the last finished line
  while the eraser is down and has rubbed nothing, which is a different case.

### For the owner

- **Should a pinch cost a stroke?** On a screen 375 pixels wide, put two fingers on the sheet and
  spread them, each by 57 pixels, as if to zoom in on a sliver. Nothing zooms. The first finger aims
  at 46%, and lifting it putts, which can't be undone. Ignoring the second finger is deliberate and
  tested, but it could call off the putt instead, as Escape does.
- **Should turning the phone call off a putt?** Aim 180 degrees at 20% by finger at 375 by 667. Turn
  the screen to 667 by 375, move the finger one pixel, and let go. The putt is 283.8 degrees at 100%.
  This was an emulated phone, and a real one may cancel the touch.
- **The aim's line can be wrong without crossing blank paper.** In round 877, putt 282 degrees at
  49%, and aim 107 at 34%. The line's middle is on browned paper all the way, to an open ring at
  (29.3, 107.6). The ball's side clips a hidden wall, and it stops at (43.2, 102.2). That follows
  README.md's rule, but the new look that the review below suggests wouldn't warn of it, unless it
  went by the ball's whole width. Of 287,180 such lines on 2,500 first sheets, 0.4% ended over 1 mm
  out. None of the 5,473 filled rings among them did.

### What was tried, with nothing else found

- **Saves from earlier versions,** made by playing the builds of 989e0c9, ca18802, 90de416 and
  4a0d0e0. Each opened with its strokes, marks and card. An old tab that was left open, and then
  putted, never damaged the newer save.
- **A whole round** in the page, then its totals, reopening it, "Play another round", Back and Forward.
- **Focus and repeats:** the keys after Undo, "Next sheet" and the help, a double click and a double
  tap on "Next sheet", a second finger on a button, opening the help during a pull, and forced colors.
- **Limits:** a sheet of 150 putts opened in under 2 s, and with no GPU a move of the aim took 140 ms.
  Undo stops after 100 steps, which README.md doesn't say.
- Not tried: a real phone, a real GPU, or any browser but Chromium.

## 2027-01-08, of commit 3927057

There's one small bug, and one gap for the owner to decide. Each case starts afresh on the round's
first sheet, and was seen in the built page. Places are in mm from the top left corner, and degrees
go clockwise from the right.

### Bug: a perfect cross gains nothing, though none of the hole has shown

- **Input.** In round 3618, putt 218.7 degrees at 66%, and 195 at 79%. The flag and the rings show,
  but the hole doesn't. Put a cross on the blank paper at its center, (25.1, 26.8). Hole out by 52
  degrees at 100%.
- **The right answer** is "0 mm off, gained 10", and a Chart of 10. README.md says that a cross is a
  guess until some of the hole has shown, and that paper is browned from 14%, which the owner has
  settled. The hole can't be seen, and by the program's own measure its brownest spot is 11%.
- **What it did.** It says "already showing", and the Chart is 0. Before the last putt, aiming 158.9
  degrees at 35% also gives a filled ring in that hidden hole.
- **How often.** On 39 of the 14,347 random sheets where the hole counted as shown, its brownest spot
  was under 13.5%. It's a near thing each time, and the tests allow half a millimeter there.

### For the owner: the aim's line looks just as sure when it's wrong

It takes blank paper to be bare, which is README.md's open question. SPEC.md supports that, but it
costs strokes. Of 74,070 random aims in the first five putts of a first sheet, 28% ended over 1 mm
from where the ball would be.
- **A filled ring can miss.** In round 1315, putt 41 degrees at 68%, 119 at 65%, 358 at 67% and 94 at
  61%. Aim 64 degrees at 42%. The line lies on browned paper nearly all the way, and ends in a filled
  ring at (115.4, 168). The ball stops short at (110.6, 158), since the line crosses a small blank
  notch of a hollow.
- **An arrowhead can stand inside a wall.** In round 154, putt 12 degrees at 96%, and aim 229 at 25%.
  The arrowhead is at (96.6, 36.1), in a wall whose far face has shown. The ball bounces 5 mm sooner,
  off the near face.

Should the line look different from where it first crosses blank paper? That would give nothing away.

### What was tried

- **The rules,** on all 59,994 sheets, with up to twelve random putts each. Every sheet was generated,
  and no putt panicked, stuck or ran out of time.
- **Playing,** in Chromium, by mouse, keys and touch: Space twice, keys in the help, and aiming at 18
  window sizes from 320 pixels wide.
- **The proved rules,** in the page: a line drawn three times, erasing a set line, moving a set cross,
  and reloading while the last putt rolls.
- **Saving:** two tabs, a frozen tab, Back to a page that the browser had cached, full and blocked
  storage, and odd round numbers in the address. Of fourteen rounds the oldest two went, with no
  warning, as README.md says.
- **The largest drawing:** the whole sheet shaded in three pencils, which is 29,700 points. Judging
  took 4 s more than with none. With no GPU, each move of the aim took 220 ms, against 43 ms with no
  marks and 72 ms with 4,250 points.
- Not tried: a real phone, or any browser but Chromium.
