# Reviews

## 2027-01-09, of fb82ba3

Places are in patches from the dish's middle, with y downward. "The rod" is a drag from (-12, 0) to
(12, 0) in an empty dish, with filling on. Each bug was seen on the page, in Chromium with a
software GPU.

### Bugs, worst first

**1. Turning a phone can leave cells lying across each other, and then a rinse can't be undone.**

- Input: in a window of 780 by 390, choose "An empty dish" and draw three rods: (20, 40) to
  (110, 40), (-60, 30) to (-30, 30), and (20, 0) to (120, 0). Resize to 390 by 780, and wait 15
  seconds. Pause, rinse cell 1, and press "Undo rinse" at once.
- Right: the cells lie apart, as README.md has them do everywhere else, and cell 1 comes back.
  Nothing has moved or been drawn since it was rinsed.
- Seen: cells 1 and 3 are pushed through each other, and stay in an X. The undo is refused with
  "another cell has taken its place, and can't be nudged aside", though no cell took it.
- With no page and no filling, random rods were still crossed 20 seconds after that turn in 3 of 300
  dishes of three lines, and 15 of 300 of six. It also happened in 1 of 40 dishes whose proportions
  went from 1.7 to 0.7, as when a desktop window is halved.

**2. One click of Rinse takes two cells where they overlap, and one of them is lost for good.**

- Input: draw the rod, wait 3 seconds, and rinse it. Draw (-4, 4) to (20, 4), which is cell 2, and
  wait 3 seconds. Pause, and press U, so that the two overlap, as README.md says they may. Click
  Rinse at (4, 2) for a tenth of a second, without moving. Press U twice.
- Right: the click rinses one cell, and U brings that one back. The hint says "Touch a cell to rinse
  it away", and the undo is there so that one slip loses nothing.
- Seen: both cells go. U brings back cell 1, and cell 2 is gone.

**3. A line that's held while its cell divides is only partly filled.**

- Input: draw the rod, and wait 19 seconds, so that its wall is closing. Press Draw at (-8, 0), hold
  it for 5 seconds, drag to (8, 0), let go, and wait 3 seconds.
- Right: cell 2 goes from 222 patches to 241, so the 19 new ones take 19,000 MinD and 15,200 MinE.
  README.md says that what you draw is filled while the flasks last, and they're nearly full.
- Seen: it gets 10,000 and 8,000, and nothing says so. After a hold of 3 seconds, none of its 5 new
  patches is filled, and after one of 12 seconds, 37 of 61 are.

### For the owner to decide

These follow README.md, but could cost a student a cell or mislead them.

- **A slip in a full colony can't be undone.** After 200 seconds of Colony, each of six cells that I
  rinsed was refused one second later, and from then on. The button stays, though it can't work.
  This is README.md's open question. In the other six slides, and in Colony up to 120 seconds, none
  of the undos that I tried was refused, up to 30 seconds after its rinse.
- **One drag of Rinse takes every cell that it crosses, and only the last comes back.** In Rods, a
  drag over cells 1, 2 and 3 lost 1 and 2. That's the slip of a student who thinks that the tool is
  Draw. Should an undo cover the whole press, or a press take just one cell?
- **A cell can come back out of sight.** Draw a rod at (130, 0) at 780 by 390, pause, rinse it,
  resize to 390 by 780, and undo. The button goes, but the cell is beyond the dish's side while it's
  paused.
- **On a small phone that's on its side, the button is below the fold,** as the tools are. At 667 by
  331 its top is at 352.

### What else I tried, and found right

- On the page: the ticket's first case, with the sums of the free and attached counts and of the
  daughters' shares; U while a switch has the focus; ten window sizes; and 60 random steps.
- With no page: 100 random sessions of drawing, pouring, rinsing, undoing, growing and pausing, with
  tools changed in the middle of a line. Nothing panicked. In the 90 whose logs I read in full, the
  stock always added up, each cell was in one piece, the dish stayed within 7,500 patches, and a
  rinse could be undone at once.
- All seven slides through four changes of the window's proportions, which crossed no cells.
- The notebook's rhythm for two rods, at 36 pairs of doses each.

I didn't try a real GPU or a real phone.
