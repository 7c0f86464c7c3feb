# Finding the Cell's Middle

Some microbes find their middle with two proteins. **MinD** (blue-green) sticks to the cell's lining
where its own kind has stuck, **MinE** (pink) pries it loose, and both spread through the interior.
Their waves slosh from end to end, or spiral, and the place that they visit least becomes a golden
wall. The cell parts there, and each daughter takes up a rhythm of her own.

    stet run     # serves it at http://127.0.0.1:8080, for a browser that has WebGPU
    stet test    # runs the tests, some of them in Chromium
    stet prove   # proves the claims

## What the owner has settled

**A student's dish is kept.** A dish is the student's once they have changed it, so long as it has a
cell. When a slide's button or "An empty dish" replaces such a dish, it's put aside.

- They change it by drawing a patch, pouring in some protein, rinsing a cell or flipping "Cells
  grow". Any other press still stops the tour, but the slide counts as only watched.
- "Back to my dish" brings it back as it was left: its cells and their numbers, the counts, the
  measuring, any closing wall or filling, and the flasks. No time passes for it meanwhile. It fits
  the window as that now is, and the tour doesn't take it away.
- One dish is kept. A later dish of the student's takes its place. A slide that was only watched
  never does, nor does a dish with no cells.
- If the dish in view is also the student's, going back swaps the two. Otherwise the button goes.
- Going back leaves the tool, the view, the speed and the fill switch as they are set.
- **A reload is final,** and loses the kept dish too.
- Only the slide that's showing is lit, until the student presses on it.

**Dividing follows the brief, with no added noise and no further wait.** So a long rod may divide
off its middle, a rod that's filled at its very middle may wait for good, and a cell with no waves
may divide at a clear low. The page explains what's going on:

- Beside each protein's amount is its percentage of the usual dose for that cell's area, rounded
  down. The usual dose is 1,000 MinD and 800 MinE for each patch.
- If a cell has both proteins, and 15 seconds of listening find no rhythm, the notebook says so. It
  names each protein that's under 60% of the usual dose as too scarce.
- If a cell has a rhythm, has been measured for 40 seconds and has no clear low, it adds that such a
  pattern can last, and that pouring near one end or drawing on it may change it.
- For a protein that a cell lacks, it says that the flask is empty and that rinsing a cell refills
  it, or else that the cell is about to be filled, or else to pour some in. It never says to pour
  from an empty flask.
- The averages have a key, which says that a low near a tip may be too close to the end for a wall.
- When a pouring tool's flask is empty, the hint under the dish says so.

**Cells grow while the switch "Cells grow" is on.** With it off, every cell divides just as it
would if there were no such switch, and the notebook suggests it for one that's too small to divide.

- A cell grows if it has both proteins, has under 420 patches and has no wall closing. It first
  rests for three seconds after it's born, drawn on, filled or poured into.
- It lengthens along its longest direction and keeps its width, by 20 patches a second, until it
  has 420. It grows at one end, and at the other if that's blocked.
- Each new patch brings the usual dose out of the flasks, whatever the fill switch says. If either
  flask is short of that, the patch isn't grown.
- It never grows over another cell, past the dish's sides, or beyond the dish's 7,500 patches. It
  goes on when there's room or protein again.
- Growing starts the measuring over, but the trace of its rhythm carries on. A cell that isn't
  growing is measured, and divides or waits, as any other does.
- The notebook says that a cell is resting or growing, that it has no room, or which flask is short.
- The switch belongs to the dish. It's on in the slide "Colony", and off in the other six. "An empty
  dish" leaves it as it is, and "Back to my dish" brings back that dish's own. Flipping it also
  counts as pressing on the dish.

**Every division adds a row to the dish's record,** with growth on or off, and a row never changes.

- The dish shows each cell's number, and the notebook gives its patches, generation and mother. A
  drawn cell or a slide's is of generation 1, and a daughter is one later than her mother.
- A row has the dish's time, the mother's number, generation, age and patches, each daughter's
  number and patches, and the smaller daughter's percentage of the patches. Times are in whole
  seconds, and everything is rounded down. A division is **near the middle** at 40% or more.
- "Divisions" opens and closes the record, while the dish stays in view and keeps running. It has
  the rows, newest first, how many were near the middle, and a chart of the percentage against the
  mother's patches. "Save as CSV" saves divisions.csv, oldest row first.
- A rinse leaves the record alone. A new dish starts an empty one, and a kept dish keeps its own.
- The table's patches have a comma in their thousands, and the file's don't.

**A press of Rinse takes one cell at most,** which is the first that it touches, however long it's
held and wherever it's dragged. Where cells overlap, it takes just one of them. That goes for the
mouse, a finger and Space.

**"Undo rinse" brings back the cell that was last rinsed from this dish.** A cell that comes back is
just as it was when it was rinsed. A rinse is undone once at most, so no cell is ever there twice.

- It comes back where it lay, with its number, shape, proteins, generation, mother and age. Its
  measuring, its growing and any closing wall go on. No time passes for it while it's away.
- The notebook opens at it. The tool, the view and the speed stay, and it works while paused.
- Nothing else is wound back. The dish's time, the record and the other cells carry on.
- There's one step only. A later rinse takes the earlier one's place, but a press of Rinse that
  touches no cell doesn't. Once the cell is back, the button goes.
- The offer belongs to the dish. A new dish has none, and a kept dish keeps its own.
- The button is in view with the record open or shut, and on a phone. The dish doesn't change size
  when it comes or goes.

**A rinsed cell's protein and room aren't held for it,** since a rinse is how a student frees them.
So they may be gone by the time of the undo. In just these cases it's refused, even in a full
colony. Nothing changes, and a notice says why:

- A flask has less than the cell held. The stock is fixed, and the cell can't come back with less.
- The cell would take the dish beyond its 7,500 patches. In a full colony that's growing, the other
  cells start on its room at once, so a rinse there can only be undone if the dish was paused.
- Another cell lies across its place or inside it, or hems it in, so that five seconds of nudging
  wouldn't part them. A cell that's merely in the way is nudged aside as the dish plays.

The button stays after a refusal. But only a rinse frees protein or patches, and that takes the
earlier one's place, so in the first two cases the cell is lost.

**Each cell shows as one body.** A wall may leave a daughter a neck that's too thin to show. It's
then drawn 5 to 7 patches wide, and the tools and her neighbors meet it as it's drawn. She has no
more patches for that, and divides as she would have, though a line that's drawn on her may fill the
neck out. A closing wall never pinches right through.

**A change in the window's shape leaves the cells apart,** and so does going back to a dish that was
kept at another shape. The dish takes the new shape as far as it can, but a side stops short of any
cell, and of the place of a rinsed one that can be brought back. The whole dish is then shown
smaller, with bare bench beside it, until the window next changes. There's no limit to this.

**With filling on, each patch that a line adds gets the usual dose just once,** while the flasks
last, whichever daughter it ends up in.

**A loop fills in only as far as the dish's 7,500 patches allow.**

**An open record doesn't hold the tour.** Pausing or pressing on the dish does.

## What you can do

- **Draw** a cell of any shape (key 1). A line that starts inside a cell adds to it. A line stops at
  another cell, and slides along the side of the dish. Whatever one line closes off fills in, so
  draw a ring as two lines. What you draw is filled with both proteins while the flasks last, unless
  you switch that off.
- **Pour** in more MinD (2) or MinE (3). More MinE quickens the waves, and a flood of it can leave
  no clear low, so that the cell waits.
- **Rinse** a cell away (4), which returns its protein to the flasks, and **undo** that (U).
- **See the averages** (A) that a cell decides by, as a contour map. Pause (P), or run it three
  times as fast. All times, here and in the notebook, are those of normal speed.
- **Let cells grow,** with the switch or the slide "Colony", and open **Divisions** to compare them.
- **Point at a cell** to read its counts, its rhythm, and the cuts that are parallel to its lowest.
- **Use the keyboard.** Tab to the dish, move the tool with the arrows, and hold Space to use it.
- **Just watch.** There are seven slides. The next one comes up after 50 seconds in which nothing has
  divided, the tool hasn't moved and it hasn't been paused. Pressing on the dish stops that, until
  you choose a slide.

## Its rules

A cell lies flat, on a lattice of patches that each have some interior and some lining. Molecules
are counted in whole numbers. The chemistry follows published models of the Min system, but its
rates were tuned for watching, and aren't measurements.

The brief leaves these open, and they were decided as follows.

- A drawn cell is nowhere thinner than about 4 patches, since a thinner part wouldn't show.
- A **candidate cut** is a straight wall that leaves exactly two daughters, each in one piece. It
  may cross the cell any number of times, and may spare an arm that its line runs through. Walls
  face a multiple of 15 degrees, and parallel ones are a patch and a half apart.
- Each daughter needs 140 patches and a fifth of her mother. Nor can she be a **sliver**, whose area
  is under 9 times the length of her new wall in whole patches. A cell of under 380 patches has no
  candidates.
- The **measured average** is of attached MinD, over the patches on both sides of the wall. Each
  reading forgets a 200th of what came before. There are 15 readings a second, at normal speed.
- A **clear low** is under 80% of the whole lining's average, and has been for 90 readings in a row
  (6 seconds), after 130 to warm up. It needn't beat a second low elsewhere, and a tie goes to the
  first candidate. A steady spiral may have no clear low, and then it waits.
- A cell is only measured once it has both proteins, and has been left alone for two thirds of a
  second. Pouring or drawing on it starts the measuring over, and calls off a wall that's closing.
- A wall takes about three seconds to close. Its last gap stays open for up to about four more,
  until the MinD is nearly level: each daughter has her share by area, to within 4% of the smaller
  share.
- The 15 seconds of **listening** count from when a cell has both proteins. Drawing on it starts
  them over, and pouring doesn't.
- A cut may dip under 80% once in each beat, as in a rod that's filled at its middle. The **advice
  on a lasting pattern** stays through those dips, and goes when a low has held for a whole beat.
  If a flask is empty, it only suggests pouring from the other.
- A line that's still being drawn when its dish is **put aside** ends there, and is filled as usual.
- "An empty dish" also picks the Draw tool.
- A cell's **longest direction** is square to where it's narrowest. It grows a round cap, as wide as
  the end that it comes from, and starts at its blunter end, which is where a daughter was cut.
- A growing end may come nearer to a neighbor or a side than cells drift, though not so near as to
  touch. That **pushes them apart,** or a cell with a sister at each end would never grow.
- A cell **rests while the brush is held on it,** even if the line adds nothing.
- The notebook says "no room" once a cell has been blocked for two thirds of a second. If a flask is
  short too, it names the flask. A cell of 380 or more that has stopped short may divide as it is.
- A cell's **age** counts from its birth, or from when it was first drawn. Drawing on it changes
  neither that nor its generation.
- The open **record takes the notebook's place,** and stays open from dish to dish. On a phone the
  dish is then drawn smaller, in the same proportions, so that it keeps its shape.
- A cell that's **rinsed as it's being filled** gets the rest when it comes back. A line that's
  still being drawn on it ends first.
- **Undoing a rinse lets go of Rinse,** if that's held down. The notebook then stays at the cell
  until the tool is next moved or pressed, even if it's resting on another. An open record stays
  open, so the notebook shows the cell once that's shut.

### Proved

These hold for any shape and any sequence of actions, for calls that return. That nothing panics or
runs forever isn't proved. They count time in ticks, of which there are 360 a second, and a step of
the world is six ticks. Filling what's drawn counts as pouring.

They're about what happens to a cell once it's picked. Which cells and patches a tool or a filling
acts on, and what the page shows, are only tested.

**The proteins** (stock.stet, cell.stet, dish.stet)

- In every cell, each protein's free and attached counts sum to the amount supplied. The flasks and
  the cells together always hold the whole stock.
- Only pouring and growing change a cell's amount. All that a pour takes from the flasks goes into
  the patch that it's aimed at, and rinsing returns just what the cell held.
- Adding, drawing on, growing, pouring into, rinsing or dividing one cell leaves every other's
  shape, proteins and measuring as they were.
- While one cell is being filled, every other runs or grows as usual. Left alone, a cell only leaves
  the dish once it has a wall.
- Two daughters share each protein exactly, and every patch goes to one of them with all that it
  holds.

**The candidates** (cuts.stet, shape.stet)

- They're just the walls that are described above, in twelve fixed directions. Each is straight and
  leaves two daughters that are in one piece and large enough, and no such wall is left out.
- "In one piece" means joined through patches that are side by side. This relies on a cell never
  having two patches at the same spot, which is only tested.

**Dividing** (watch.stet, cell.stet, world.stet)

- A cell with both proteins is first read once it has been left alone for 240 ticks, and then every
  24, until it has a wall. Each reading adds the MinD that's attached to its own patches, and
  forgets a 200th.
- It divides only along the candidate whose measured average was the lowest when its wall started.
  The wall starts as soon as the lowest has been a clear low for 90 readings in a row, and never
  before. A lining that's visited evenly never starts one.
- A wall that has started is sealed within 2,616 ticks, at the same cut, unless the cell is poured
  into, drawn on or rinsed away. The cell parts in that very step of the world.
- A pour that brings any protein, or a line that adds any patch, starts the measuring over and calls
  off the wall. Daughters start afresh.

**Growing** (cell.stet, dish.stet, world.stet, lab.stet)

- Each patch that a cell grows takes exactly 1,000 MinD and 800 MinE out of the flasks, and holds
  just that. Its other patches keep what they had, and its measuring starts over.
- A cell only grows if the switch is on, it has both proteins, it has under 420 patches, no wall is
  closing, and it has rested for 1,080 ticks since it was born, poured into or added to by a line.
  That it then does grow is only tested.
- Growing never takes the dish beyond 7,500 patches.
- With growth off, a cell that's left alone keeps its shape and its amounts until it divides.
- Choosing a slide turns the switch on just for Colony. An empty dish leaves it, going back brings
  that dish's own, and flipping it ends the tour.

**The record** (dish.stet, cell.stet, world.stet)

- A division adds one row, and nothing else touches a dish's record. No row ever changes, and no
  mother is there twice.
- A row has the dish's time, the mother's number, generation, age and patches, and her daughters'
  numbers and patches, which add up to hers. The first daughter has the lower number, and the times
  and the percentage are rounded down. Showing and saving the rows is only tested.
- A new cell is of generation 1, a daughter is one later than her mother, and nothing changes that.

**The kept dish** (world.stet, lab.stet)

- A slide starts out as only watched. It becomes the student's just when drawing, pouring, rinsing
  or the switch changes it, and then stays theirs. Time passing never makes it so.
- A dish of the student's that's replaced is kept just as it was. If a line was being drawn on it,
  keeping it is only tested.
- A slide that was only watched never takes its place, and a dish with no cells is never kept.
- Nothing changes it while it's put aside. It comes back the same in all but the size of the dish
  and its picture, so it and its flasks hold the whole stock. A dish of the student's that was in
  view is kept in turn.
- The tour never replaces a dish that has been pressed on, changed or brought back.

**Rinsing, and undoing it** (dish.stet, world.stet, lab.stet)

- From one press to the next, one cell at most is rinsed.
- A rinse keeps its cell just as it is, in place of any earlier one, and rinsing no cell changes
  nothing. Nothing changes that cell while it's away, and a new dish has none.
- It comes back the same in every part, with its number and where it lay, and takes just what it
  held out of the flasks. The other cells, the record and the dish's time stay as they are, and the
  notebook turns to it. That an unfinished filling then goes on is only tested.
- A rinse is undone once at most. The cell that's on offer is never in the dish or a mother in the
  record, and no new cell gets its number.
- An undo never takes the dish beyond 7,500 patches, and one that's refused changes nothing.
- It's only refused for want of protein or patches, or because its place is judged to be taken.
  That judging is only tested, so **it isn't proved that a cell can come back,** even straight after
  its rinse.

**The notebook** (notes.stet)

- The proteins that it lists for pouring never include one whose flask is empty. Putting that list
  into words is only tested.
- A percentage is of the usual dose for the cell's area, rounded down.
- When it blames the flasks for a cell that can't grow, it lists just those that lack a dose.

### Checked as it runs

- No count of molecules goes below zero.
- A patch that a cell grows is a new one, and is beside one that it has.
- A cut severs at least one link. The proof about an even lining relies on that.

### Only tested

- That the table's twelve directions are 15 degrees apart. The candidates are also compared with a
  slow search that shares no code with them (plain_cuts.tests).
- Which spots a line adds to a cell, and so that a drawn cell is in one piece, shows as one, and has
  no spot twice. Also that drawing stops at the dish's 7,500 patches.
- That a cell of any shape shows as one body, even as its wall closes or just after it's born.
- Which cell and patches a tool or a filling pours into, and how much it asks for, and so that each
  patch of a line gets one dose. Also which cell a press of Rinse takes, and that the page reports
  each press just once.
- That the page steps the world, and so how long anything takes in seconds.
- That a tick runs the chemistry and that this makes waves, that a rod's daughters keep a rhythm,
  and that the spiral keeps turning.
- Where a drawn rod divides, with the usual dose. One that's 32 to 38 patches long does so at its
  middle, and the smaller daughter gets at least 44% of it. **A longer rod needn't.** From 44 to 74
  patches, its least visited cut is nearer one end, and the first division cuts off a fifth to a
  third. How much, and at which end, turns on the pace of the drag. Other lengths aren't tested.
- That each slide's cells first divide at the steps, and with the shares, that were recorded.
- Where and how fast a cell grows: that it keeps its width, shows as one piece, turns to its other
  end, stays off other cells and inside the rim, and that its trace carries on. Also that a line
  doesn't fill what a cell grew, and that the tour sets the switch.
- That one rod becomes a colony, in which at least nine in ten divisions are near the middle.
- The record's table, count, chart and file, and that they fit a phone. Also the numbers on the
  cells, a cell's mother, and the hint about an empty flask.
- That a cell which comes back is nudged clear of any in its way, or else refused. Also the button,
  the key and the notice, that a held Rinse lets go, and that the notebook stays at the cell.
- That a dish fits the window, and that its sides stop short of the cells, when the window changes
  or the dish comes back.
- The notebook's words, and when it says that a cell is about to be filled, has no rhythm, or has a
  pattern that can last, or is resting, growing or out of room. Also the lit slide, the button to go
  back, and the key.
- The tools, the keys, the tour, the drifting, the notebook's figures and the picture. Page tests
  look at pixels for both proteins, the outline, the wall, the gap between daughters, the averages
  and the ripples. They use a software GPU, and the page hasn't been tried on a real one.

## The code

It's all in site/src. The lemmas about shapes and cuts are in site/src/proofs.

| Part | Files |
|-|-|
| The rules, in whole numbers | patch, shape, stock, partings, slices, cuts, watch, cell, dish, record |
| Where cells lie, and what's done to them | world, body, course, outline, necks, groove, jostle, rhythm, figure, thickness, hand, specimens, tour, lab |
| The picture | picture, tiles, stain, threads, ripples, palette, labels |
| The page | app, session, controls, notes, notebook, divisions, chart |

The CPU moves the molecules, so that their counts can be proved and outlive a lost GPU. The specks
in a cell are drawn in proportion to those counts, and aren't single molecules.

The page uses Stet's look, icons, shortcuts and tooltips, extra/data_table for the record, and a
toast for an undo that's refused. It leaves out dialog's Sheet, which would shut off the dish while
the record is open; extra/panes, since moving a divider would reshape the dish; extra/zoomable,
since the whole dish is always in view and a drag has to draw; other toasts, since divisions come
too often to announce, and the way back to a dish or a cell has to stay in view; and extra/undo,
since it winds a whole value back, and the rest of a dish has to carry on.
