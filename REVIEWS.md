# Reviews

## 2027-01-09, of fb82ba3

Places are in patches from the dish's middle, with y downward. "The rod" is a drag from (-12, 0) to
(12, 0) in an empty dish, with filling on. Each bug was seen on the page, in Chromium with a
software GPU.

### Bugs, worst first

**1. Turning a phone can leave cells lying across each other, and then a rinse can't be undone.**

- Input: in a window of 780 by 390, choose "An empty dish" and draw three rods: (20, 40) to
  (110, 40), (-60, 30) to (-30, 30), and (20, 0) to (120, 0). Resize to 390 by 780, and wait 15
  seconds. Pause, rinse cell 1, and press "Undo rinse" at once.
- Right: the cells lie apart, as README.md has them do everywhere else, and cell 1 comes back.
  Nothing has moved or been drawn since it was rinsed.
- Seen: cells 1 and 3 are pushed through each other, and stay in an X. The undo is refused with
  "another cell has taken its place, and can't be nudged aside", though no cell took it.
- With no page and no filling, random rods were still crossed 20 seconds after that turn in 3 of 300
  dishes of three lines, and 15 of 300 of six. It also happened in 1 of 40 dishes whose proportions
  went from 1.7 to 0.7, as when a desktop window is halved.

**2. One click of Rinse takes two cells where they overlap, and one of them is lost for good.**

- Input: draw the rod, wait 3 seconds, and rinse it. Draw (-4, 4) to (20, 4), which is cell 2, and
  wait 3 seconds. Pause, and press U, so that the two overlap, as README.md says they may. Click
  Rinse at (4, 2) for a tenth of a second, without moving. Press U twice.
- Right: the click rinses one cell, and U brings that one back. The hint says "Touch a cell to rinse
  it away", and the undo is there so that one slip loses nothing.
- Seen: both cells go. U brings back cell 1, and cell 2 is gone.

**3. A line that's held while its cell divides is only partly filled.**

- Input: draw the rod, and wait 19 seconds, so that its wall is closing. Press Draw at (-8, 0), hold
  it for 5 seconds, drag to (8, 0), let go, and wait 3 seconds.
- Right: cell 2 goes from 222 patches to 241, so the 19 new ones take 19,000 MinD and 15,200 MinE.
  README.md says that what you draw is filled while the flasks last, and they're nearly full.
- Seen: it gets 10,000 and 8,000, and nothing says so. After a hold of 3 seconds, none of its 5 new
  patches is filled, and after one of 12 seconds, 37 of 61 are.

### For the owner to decide

These follow README.md, but could cost a student a cell or mislead them.

- **A slip in a full colony can't be undone.** After 200 seconds of Colony, each of six cells that I
  rinsed was refused one second later, and from then on. The button stays, though it can't work.
  This is README.md's open question. In the other six slides, and in Colony up to 120 seconds, none
  of the undos that I tried was refused, up to 30 seconds after its rinse.
- **One drag of Rinse takes every cell that it crosses, and only the last comes back.** In Rods, a
  drag over cells 1, 2 and 3 lost 1 and 2. That's the slip of a student who thinks that the tool is
  Draw. Should an undo cover the whole press, or a press take just one cell?
- **A cell can come back out of sight.** Draw a rod at (130, 0) at 780 by 390, pause, rinse it,
  resize to 390 by 780, and undo. The button goes, but the cell is beyond the dish's side while it's
  paused.
- **On a small phone that's on its side, the button is below the fold,** as the tools are. At 667 by
  331 its top is at 352.

### What else I tried, and found right

- On the page: the ticket's first case, with the sums of the free and attached counts and of the
  daughters' shares; U while a switch has the focus; ten window sizes; and 60 random steps.
- With no page: 100 random sessions of drawing, pouring, rinsing, undoing, growing and pausing, with
  tools changed in the middle of a line. Nothing panicked. In the 90 whose logs I read in full, the
  stock always added up, each cell was in one piece, the dish stayed within 7,500 patches, and a
  rinse could be undone at once.
- All seven slides through four changes of the window's proportions, which crossed no cells.
- The notebook's rhythm for two rods, at 36 pairs of doses each.

I didn't try a real GPU or a real phone.

## 2027-01-09, a second review, of 4cbcf08

The code is the same as above, so those findings stand, and I looked elsewhere. Places are as above.
The bug and the owner's three cases were each seen on the page, in Chromium with a software GPU.

### A bug

**A division can show three cells, because one daughter is drawn as two.**

- Input: in a window of 960 by 576, choose "An empty dish", and pause. Draw one line through
  (-20, 20), (-20, 30), (-30, 20) and (5, -35), and another through (-20, 30), (-20, -5), (-35, -15)
  and (-25, -25), going straight from each point to the next. Play for 68 seconds.
- Right: cell 3 parts into two daughters that each show as one cell. SPEC.md has a wall give two,
  and README.md has it leave "exactly two daughters, each in one piece".
- Seen: the record says that cell 3 became 4 (444) and 5 (734), but the dish shows three separate
  bodies. One is a small drop with the number 5. Another is a long rod with no number, and there's
  bare floor between them. The notebook gives that rod 734 patches, which counts the drop too, and
  one click of Rinse on the rod, at (0, -28), takes both. U undoes that.
- It can last. With the lines (-15, 5), (15, 0), (30, -10), (-25, 10) and then (15, 0), (-20, 20),
  (0, 30), cell 7 is born at 62 seconds as two lobes that meet at a point. It's too small to divide,
  and looks the same a minute later.
- With no page, a daughter's outline was in two pieces in 6 of 490 random drawings of one or two
  lines, within 75 to 100 seconds. I saw none in the seven slides, or in 140 drawings of V, U, Z
  and L. The claims allow it, since they count patches as joined however thin the neck is.

### For the owner to decide

None of these breaks a rule in README.md.

- **The tour wipes Colony's record while it's being read.** Choose Colony, open Divisions, and pick
  Fast. The dish fills, with 31 rows, in about a minute. Some 17 seconds later the next slide comes
  up, though the pointer is on the record. The rows and the chart are gone, with no way back. At
  normal speed the student has 50 seconds. Should an open record hold the tour?
- **On a phone, reading a slide's cell costs the kept dish.** A finger can only point by pressing.
  Draw a cell, choose Rods, tap cell 2 to read it, and choose Spiral. "Back to my dish" now brings
  back Rods, which the tap didn't change, and the drawn dish is gone for good. With a mouse, the
  same reading is only watching. Should a press that changes nothing make a slide the student's?
- **P flips between Pause and Play on every repeat while it's held,** so a long press may leave the
  dish running. A held U asks just once.

### What else I tried, and found right

- On the page: swapping two dishes with the record open, and saving each one's file; the dish's size
  under each tool, at twelve widths from 801 to 1,280; the open record at 320 by 568 and 667 by 331;
  the shortcuts after the undo's button has gone; hiding the tab as a wall closes; and losing the
  GPU between a rinse and its undo.
- Also on the page: a loop too large for the dish, which stops at 7,500 patches and says that the
  dish is full; and pouring both flasks dry. The counts that I read added up.
- With no page: 400 random dishes that were drawn after a rinse. Of the 290 undos that were allowed,
  none left cells overlapping 15 seconds later.
- Each slide with growth on for 200 seconds, in a wide dish and a tall one, where no cells
  overlapped. In Colony, at four proportions, every division was near the middle.
- 288 short rods, drawn at twelve paces. Each that had 380 patches divided, with 44% or more for the
  smaller daughter. A level drag of 18 patches, and some of 19, leave a rod just too small to divide,
  and the notebook says so.

Nothing panicked. I didn't try a real GPU, a real phone or Caps Lock.
