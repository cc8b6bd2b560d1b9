# Reviews

## 2027-01-08, of commit 3927057

There's one small bug, and one gap for the owner to decide. Each case starts afresh on the round's
first sheet, and was seen in the built page. Places are in mm from the top left corner, and degrees
go clockwise from the right.

### Bug: a perfect cross gains nothing, though none of the hole has shown

- **Input.** In round 3618, putt 218.7 degrees at 66%, and 195 at 79%. The flag and the rings show,
  but the hole doesn't. Put a cross on the blank paper at its center, (25.1, 26.8). Hole out by 52
  degrees at 100%.
- **The right answer** is "0 mm off, gained 10", and a Chart of 10. README.md says that a cross is a
  guess until some of the hole has shown, and that paper is browned from 14%, which the owner has
  settled. The hole can't be seen, and by the program's own measure its brownest spot is 11%.
- **What it did.** It says "already showing", and the Chart is 0. Before the last putt, aiming 158.9
  degrees at 35% also gives a filled ring in that hidden hole.
- **How often.** On 39 of the 14,347 random sheets where the hole counted as shown, its brownest spot
  was under 13.5%. It's a near thing each time, and the tests allow half a millimeter there.

### For the owner: the aim's line looks just as sure when it's wrong

It takes blank paper to be bare, which is README.md's open question. SPEC.md supports that, but it
costs strokes. Of 74,070 random aims in the first five putts of a first sheet, 28% ended over 1 mm
from where the ball would be.
- **A filled ring can miss.** In round 1315, putt 41 degrees at 68%, 119 at 65%, 358 at 67% and 94 at
  61%. Aim 64 degrees at 42%. The line lies on browned paper nearly all the way, and ends in a filled
  ring at (115.4, 168). The ball stops short at (110.6, 158), since the line crosses a small blank
  notch of a hollow.
- **An arrowhead can stand inside a wall.** In round 154, putt 12 degrees at 96%, and aim 229 at 25%.
  The arrowhead is at (96.6, 36.1), in a wall whose far face has shown. The ball bounces 5 mm sooner,
  off the near face.

Should the line look different from where it first crosses blank paper? That would give nothing away.

### What was tried

- **The rules,** on all 59,994 sheets, with up to twelve random putts each. Every sheet was generated,
  and no putt panicked, stuck or ran out of time.
- **Playing,** in Chromium, by mouse, keys and touch: Space twice, keys in the help, and aiming at 18
  window sizes from 320 pixels wide.
- **The proved rules,** in the page: a line drawn three times, erasing a set line, moving a set cross,
  and reloading while the last putt rolls.
- **Saving:** two tabs, a frozen tab, Back to a page that the browser had cached, full and blocked
  storage, and odd round numbers in the address. Of fourteen rounds the oldest two went, with no
  warning, as README.md says.
- **The largest drawing:** the whole sheet shaded in three pencils, which is 29,700 points. Judging
  took 4 s more than with none. With no GPU, each move of the aim took 220 ms, against 43 ms with no
  marks and 72 ms with 4,250 points.
- Not tried: a real phone, or any browser but Chromium.
