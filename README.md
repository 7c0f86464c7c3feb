# Finding the Cell's Middle

This page lets a biology student watch how some microbes find their middle before they divide.

They do it with two proteins. **MinD** (blue-green) sticks to the cell's lining where its own kind
has stuck, **MinE** (pink) pries it loose, and both spread through the interior. Their waves slosh
from end to end, or spiral, and the place that they visit least becomes a golden wall. The cell
parts there, and each daughter takes up a rhythm of her own. The student can draw a cell of any
shape, change how much of each protein it has, and see where it divides.

The chemistry follows published models of the Min system, but its rates were tuned for watching, and
aren't measurements.

## Run it, and watch a cell divide

You need Stet, and a browser that has WebGPU. Run this from the project's top:

    stet run

1. Open http://127.0.0.1:8080, and click **Colony**. A single rod appears, and fills with protein.
2. Watch the waves slosh. A golden thread marks the middle, and then a wall closes there. After
   about 20 seconds, cell 1 has become cells 2 and 3.
3. Point at cell 2. The panel beside the picture says "generation 2, from cell 1".
4. Click **Divisions**, and then **Save as CSV**. The file begins with these lines:

       seconds,mother,generation,age,patches,first,first_patches,second,second_patches,percent
       20,1,1,20,457,2,222,3,235,48

To make a cell of your own, click **An empty dish**. Then drag in the picture until the cell is a
little under three times as long as it's wide. It divides near its middle in the same way.

## The rules

SPEC.md is the owner's short brief, and the rules are all here.

### Words

- The **dish** is where the cells lie flat and drift. The picture shows it from above.
- A **patch** is one square of a cell, with some interior and some lining. Sizes are given in
  patches, and the brush is about 13 wide. A molecule is either free in a patch's interior or
  attached to its lining.
- The two **flasks** hold whatever MinD and MinE isn't in a cell.
- The **usual dose** is 1,000 molecules of MinD and 800 of MinE for each patch. To **fill** patches
  is to give each of them a dose from the flasks.
- A **line** is what the Draw tool makes, from when it's pressed until it's let go.
- A **cut** is a place where a cell might divide, and a **wall** is what closes along the chosen
  one. The cell that divides is the **mother**, and the two that she becomes are her **daughters**.
- A **neck** is a thin part of a cell, which joins two thicker ones.
- The **notebook** is the panel that describes one cell and the flasks. The **hint** is the sentence
  under the dish, and the **record** is the dish's list of its divisions.
- A **slide** is one of seven ready-made dishes, such as Colony. The **tour** shows them in turn.

### Controls and time

- The keys 1 to 4 pick the tools, which are Draw, Pour MinD, Pour MinE and Rinse.
- A tool works with the mouse, a finger or the keyboard. Tab to the dish, move the tool with the
  arrows, and hold Space to use it.
- The key A switches between the waves and a contour map of the averages that a cell decides by. The
  map's key says that a low near a tip may be too close to the end for a wall.
- The key P pauses the dish, or plays it at normal speed. Fast runs it three times as fast. All
  times, here and on the page, are those of normal speed.

### The proteins

- Each dish has a fixed stock, of 12,000,000 MinD and 10,000,000 MinE. Molecules are counted in
  whole numbers, and none is ever made or lost. The specks in a cell are drawn in proportion to
  those counts, and aren't single molecules.
- A pouring tool moves its protein from the flask into the cell, where it's held. When that flask is
  empty, the hint says so.
- More MinE quickens the waves, and a flood of it can keep a cell from dividing.

### Drawing

- A line that starts inside a cell adds to it, and any other begins a new cell. It stops at another
  cell, and slides along the side of the dish.
- Whatever one line closes off becomes part of the cell, so a ring has to be drawn as two lines.
- A drawn cell is nowhere thinner than about 4 patches, since a thinner part wouldn't show.
- A dish holds 7,500 patches at most. Drawing and growing stop there, so a large loop may only
  get part of its inside.
- While the fill switch, "Fill what I draw with both proteins", is on, each patch that a line adds
  gets the usual dose just once, as long as the flasks last. If the cell divides under the brush,
  that holds whichever daughter the patch ends up in.

### Dividing

A cell chooses among its **candidate cuts.**

- A candidate is straight, and leaves exactly two daughters, each in one piece. It may cross the
  cell any number of times, and may spare an arm that it runs through. Candidates face a multiple of
  15 degrees, and parallel ones are a patch and a half apart.
- Each daughter needs 140 patches and a fifth of her mother. Nor can she be a sliver, whose area is
  under 9 times the length of her new wall in whole patches. A cell of under 380 patches has no
  candidates.

It **measures** each of them, and waits for a clear low.

- A cell is measured once it has both proteins, and has been left alone for two thirds of a second.
  There are then 15 readings a second, until it has a wall.
- A cut's average is of attached MinD, over the patches on both sides of it. Each reading forgets a
  200th of what came before.
- A **clear low** is under 80% of the whole lining's average, and has been for 90 readings in a row
  (6 seconds), after 130 to warm up. It needn't beat a second low elsewhere.
- Pouring in any protein, drawing any patch or growing starts the measuring over. The first two also
  call off a wall that's closing.

A **wall** starts as soon as the lowest candidate is a clear low, and a tie goes to the first.

- The wall takes about three seconds to close. Its last gap stays open for up to about four more,
  until the MinD is nearly level. That's when each daughter has her share by area, to within 4% of
  the smaller share.
- Every patch then goes to one daughter with all that it holds, and both start measuring afresh.
- No noise is added, and there's no further wait. So a long rod may divide off its middle, and a
  cell with no waves may divide at a clear low. A steady spiral, or a rod that's filled at its very
  middle, may have no clear low and wait for good.

Each cell **shows as one body.**

- A closing wall never pinches right through the picture.
- A wall may leave a daughter a neck that's too thin to show. It's then drawn 5 to 7 patches wide,
  and the tools and her neighbors meet it as it's drawn. She has no more patches for that, and it
  doesn't affect how she divides, though a line that's drawn on her may widen the neck for real.

### Growing

- Cells only grow while the switch "Cells grow" is on. The switch belongs to the dish. It's on in
  Colony and off in the other six slides, and "An empty dish" leaves it as it is.
- A cell grows if it has both proteins, has under 420 patches and has no wall closing.
- It first rests for three seconds after it's born, drawn on, filled or poured into. It also rests
  while the brush is held on it, even if the line adds nothing.
- It gains 20 patches a second along its longest direction, which is square to where it's narrowest.
  It keeps its width, by pushing out a round cap that's as wide as the end that it comes from.
- It starts at its blunter end, which is where a daughter was cut, and turns to the other end if
  that's blocked.
- Each new patch brings the usual dose out of the flasks, whatever the fill switch says. If either
  flask is short of that, the patch isn't grown.
- It never grows over another cell or past the dish's sides. But its end may come nearer to them
  than cells drift, without touching, and that pushes them apart. Otherwise a cell with a sister at
  each end would never grow.
- A cell that has stopped for want of room or protein goes on when there's some again. One that
  isn't growing is measured as any other is, so it may divide short of 420 patches.

### Rinsing, and undoing it

Rinse takes a cell out of the dish, and returns its protein to the flasks. One press takes one cell
at most, which is the first that it touches, however long it's held and wherever it's dragged. Where
cells overlap, it takes just one of them.

"Undo rinse", or U, brings back the cell that was last rinsed from this dish.

- No time passes for the cell while it's away. It comes back where it lay, with its number, shape,
  proteins, generation, mother and age. Its measuring, growing, filling and any closing wall go on.
  A line that was still being drawn on it ended when it was rinsed.
- Nothing else is wound back, so the dish's time, the record and the other cells carry on. The tool,
  the view and the speed stay as they're set, and it works while the dish is paused.
- There's one step only, so no cell is ever there twice. A later rinse takes the earlier one's
  place, but a press that touches no cell doesn't. Once the cell is back, the button goes.
- The offer belongs to the dish, so a new dish has none.
- An undo lets go of Rinse, if that's held down.
- The button is in view with the record open or shut, and on a phone. The dish doesn't change size
  when it comes or goes.

A rinsed cell's protein and room aren't held for it, since a rinse is how a student frees them. So
an undo is refused in just these three cases. Nothing changes then, and a notice says why.

1. A flask has less than the cell held, and it can't come back with less.
2. The dish has no room for its patches. In a full colony that's growing, the other cells start on
   that room at once, so a rinse there can only be undone if the dish was paused.
3. Another cell lies across its place or inside it, or hems it in, so that five seconds of nudging
   wouldn't part them. A cell that's merely in the way is nudged aside as the dish plays.

The button stays after a refusal. But only a rinse frees protein or patches, and that takes the
earlier one's place, so in the first two cases the cell is lost.

### The notebook

- The dish shows each cell's number, and the notebook is open at the cell that was last pointed at.
  After an undo it opens at the cell that came back. It stays there until the tool is next moved or
  pressed, even if that's resting on another.
- It gives the cell's patches, generation and mother, its counts, a trace of its rhythm, and the
  averages of the cuts that are parallel to its lowest.
- Beside each protein's amount is its percentage of the usual dose for the cell's area, rounded
  down.
- For a protein that a cell lacks, it says that the flask is empty and that rinsing a cell refills
  it, or else that the cell is about to be filled, or else to pour some in.
- None of its advice says to pour from an empty flask.
- It listens for a rhythm for 15 seconds from when a cell has both proteins. If it finds none, it
  says so, and names each protein that's under 60% of the usual dose as too scarce. Drawing on the
  cell starts the listening over, but the trace carries on through pouring and growing.
- If a cell has a rhythm, has been measured for 40 seconds and has no clear low, it says that such a
  pattern can last, and that pouring near one end or drawing on the cell may change it. A cut may
  dip under 80% once in each beat, so that advice only goes when a low has held for a whole beat.
- With growth off, it suggests the switch for a cell that's too small to divide. With growth on, it
  says that a cell is resting or growing, or which flask is short. If neither is short, it says that
  a cell has no room once that has been blocked for two thirds of a second.

### The record

- Every division adds a row to its dish's record, and a row never changes, even for a rinse. A new
  dish starts with no rows.
- A row has the dish's time, and the mother's number, generation, age and patches. It then has each
  daughter's number and patches, with the lower number first, and the smaller daughter's percentage
  of the patches. Times are in whole seconds, and everything is rounded down.
- A drawn cell or a slide's is of generation 1, and a daughter is one later than her mother. Its age
  counts from its birth, or from when it was first drawn. Drawing on a cell changes neither.
- "Divisions" opens and closes the record. It takes the notebook's place, while the dish stays in
  view and keeps running, and it stays open through an undo and from dish to dish. On a phone the
  dish is then drawn smaller, in the same proportions.
- It shows the rows, newest first, and a chart of the percentage against the mother's patches. It
  also counts the divisions that were **near the middle,** which is 40% or more.
- "Save as CSV" saves divisions.csv, with the oldest row first. The table's patches have a comma in
  their thousands, and the file's don't.

### Slides and the tour

- The next slide comes up after 50 seconds in which nothing has divided, the tool hasn't moved and
  the dish hasn't been paused. An open record doesn't hold it back.
- Any press on the dish, or a flip of "Cells grow", stops the tour until a slide is next chosen. The
  button of the slide that's showing is lit until the tour stops, and no other is.
- "An empty dish" gives a dish that has no cells and no tour, and picks the Draw tool.

### The student's own dish

- A dish is **the student's** once they have changed it, by drawing a patch, pouring in some
  protein, rinsing a cell or flipping "Cells grow". After any other press, a slide is still only
  watched.
- When a slide's button or "An empty dish" replaces a dish of the student's that has a cell, that
  dish is **kept.** A line that's still being drawn on it ends there, and is filled as usual.
- Only one dish is kept, so a later one takes its place. A slide that was only watched never does,
  and nor does a dish with no cells.
- No time passes for a kept dish. "Back to my dish" brings it back as it was left, with its cells
  and their numbers, counts and measuring, any closing wall or filling, its flasks, its record, its
  growth switch and its offer of an undo. The tour doesn't take it away.
- If the dish in view would be kept too, going back swaps the two. Otherwise the button goes.
- Going back leaves the tool, the view, the speed and the fill switch as they're set.
- A reload is final, and loses the kept dish too.

### The window

- The dish takes the window's shape when that changes, and so does a kept dish when it comes back.
- The cells are left apart, since a side stops short of any cell, and of the place of a rinsed one
  that can be brought back. The whole dish is then shown smaller, with no limit, until the window
  next changes. Beside it is bare **bench,** where nothing can be drawn.

### Two limits that remain

- Holding P down flips Pause on each repeat of the key.
- In a window of 667 by 331, you have to scroll to reach "Undo rinse".

## What is proved, and what is only tested

    stet prove   # proves the claims
    stet test    # runs the tests, some of them in Chromium

What's proved holds for any shape and any sequence of actions, for calls that return. It isn't
proved that nothing panics or runs forever. The claims count time in ticks, of which there are 360
in a second and six in a step of the world, and they count filling as pouring. They're about what
happens to a cell once it's picked, and not about which cell a tool picks or what the page shows.

### Proved

**The proteins**

- In every cell, each protein's free and attached counts sum to the amount supplied. The flasks and
  the cells together always hold the whole stock, and two daughters share their mother's exactly,
  patch by patch.
- Only pouring and growing change a cell's amount. All that a pour takes goes into the patch that
  it's aimed at, and rinsing returns just what the cell held.
- Adding, drawing on, growing, pouring into, rinsing or dividing one cell leaves every other's
  shape, proteins and measuring as they were. While one is being filled, the others run as usual.

**Dividing**

- The candidates are just the cuts that the rules describe, in twelve fixed directions. "In one
  piece" means joined through patches that are side by side, and relies on no two being at the same
  spot.
- A cell's own patches are read just when the rules say, and its measuring starts over when they
  say.
- A wall starts as soon as the lowest candidate is a clear low, never before, and only there. A
  lining that's visited evenly never starts one.
- Unless it's called off or rinsed away, a wall is sealed at the same cut within 2,616 ticks, and
  the cell parts in that very step. Left alone, a cell only leaves the dish once it has a wall.
- A division adds one row, whose figures are true, and nothing else touches the record. No mother is
  there twice. Generations are counted as the rules say, and nothing changes a cell's.

**Growing**

- A cell only grows if the switch is on, and it has both proteins, under 420 patches, no wall and a
  full rest. With growth off, one that's left alone keeps its shape and amounts until it divides.
- Each new patch takes and holds exactly the usual dose, and the others keep what they had.
- Neither growing nor an undo takes the dish beyond 7,500 patches.
- Choosing a slide, choosing an empty dish and going back each set the switch as the rules say.

**Rinsing, and undoing it**

- From one press to the next, one cell at most is rinsed.
- The last cell to be rinsed is kept unchanged. It comes back the same in every part, once at most,
  and takes just what it held out of the flasks. Nothing else is wound back, and the notebook turns
  to it. A new dish has no such cell, and no new cell gets its number.
- An undo is only refused for want of protein or patches, or because its place is judged to be
  taken, and then nothing changes. That judging is only tested, so **it isn't proved that a cell can
  come back,** even straight after its rinse.

**The notebook**

- The proteins that it lists for pouring never include one whose flask is empty. When it blames the
  flasks for a cell that can't grow, it lists just those that lack a dose.
- Each percentage of the usual dose is right.

**The student's own dish**

- A slide starts out as only watched. It becomes the student's just when they change it, and then
  stays theirs.
- A dish of the student's that has a cell is kept just as it was when it's replaced, and no other
  dish is ever kept. If a line was being drawn on it, keeping it is only tested.
- Nothing changes a kept dish, and it comes back the same in all but the size of the dish and its
  picture.
- The tour never replaces a dish that has been pressed on, changed or brought back.

### Checked as it runs

No count of molecules goes below zero. A patch that a cell grows is a new one, and is beside one
that it has. A cut severs at least one link between patches, which the proof about an even lining
relies on.

### Only tested

Every other rule is only tested, and so is everything that the page shows. These are worth naming.

- The twelve directions are 15 degrees apart, and the candidates match those of a slow, separate
  search.
- A drawn cell is in one piece, has no two patches at one spot, and stays within the dish's limit. A
  cell of any shape shows as one body.
- Each patch that's filled gets one dose, even after an undo. The page reports each press just once,
  and steps the world at the right pace.
- The chemistry makes waves, a rod's daughters keep a rhythm, and the spiral keeps turning. Each
  slide's cells first divide at the steps, and with the shares, that were recorded.
- With the usual dose, a drawn rod of 32 to 38 patches in length divides at its middle, and the
  smaller daughter gets at least 44%. **A longer rod needn't.** From 44 to 74, the first division
  cuts off a fifth to a third, and the pace of the drag decides how much and at which end. Other
  lengths aren't tested.
- A cell that may grow does so, and one rod becomes a colony in which at least nine in ten divisions
  are near the middle.

Page tests look at the picture's pixels on a software GPU. The page hasn't been tried on a real one.

## Finding your way in the code

The code and its tests are in site/src. The CPU moves the molecules, so that their counts can be
proved and outlive a lost GPU.

| Part | Files |
|-|-|
| The rules, in whole numbers | patch, shape, stock, partings, slices, cuts, watch, cell, dish, record, and lemmas in proofs/ |
| The dish with its cells in place | world, and a part for each subject in world/ |
| Where a cell lies, and how it looks | body, course, outline, necks, groove, jostle, rhythm, figure, thickness |
| What the student does | hand, line, specimens, tour, lab |
| The picture | picture, tiles, stain, threads, ripples, palette, labels |
| The page | app, session, controls, notes, notebook, divisions, chart |

A file's own tests are beside it. Rules that span several files are tested by subject, in drawing,
filling, dividing, growing, rinsing, undoing, choosing (the notebook's cell), keeping (the student's
dish) and resizing. The tests in app, controls, notebook and divisions open the page. Shared helpers
are in world_helpers, lab_helpers, eyes and samples.

Some checks repeat the code on purpose, so that one slip can't change both. They are
plain_cuts.tests, the spec functions, the numbers that claims spell out, and the counting of bodies
in necks.tests.

The page uses Stet's look, icons, shortcuts and tooltips, extra/data_table for the record, and a
toast for an undo that's refused. It has no other toasts, since divisions come too often to
announce, and a way back has to stay in view. It leaves out dialog's Sheet, which would shut off the
dish while the record is open, and extra/panes, whose divider would reshape the dish. It leaves out
extra/zoomable, since the whole dish is always in view and a drag has to draw, and extra/undo, which
winds a whole value back.
