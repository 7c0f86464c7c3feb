// One cell's life: it's filled, it's watched until a clear low appears, it pinches in there, and it
// parts into two.
import ./cuts { Cut }
import ./patch { Patch }
import ./shape { Shape, Spot }
import ./stock { Amounts, Stock }
import ./watch { Watch }

// These count ticks.
pub const ticks_a_second = 360
pub const reading_interval = 24
const settling_time = 240
pub const pinching_time = 1100
const longest_pinch = 2600
const resting_time = 3 * ticks_a_second

// A cell grows by itself until it has this many patches.
pub const grown_size = 420

// A wall that's closing. `sides` says which spots go to the first daughter.
pub data Wall { cut: Cut, sides: List<Bool>, age: Size = 0, is_sealed: Bool = false }

// `calm_for` is the number of ticks since the cell was last poured into or reshaped, and `age` the
// number since it was born or first drawn. If that last change was its own growing, it
// `has_grown`, and needs no rest.
pub type Cell {
  pub readonly shape: Shape,
  pub readonly stock: Stock,
  pub readonly watch: Watch? = none,
  pub readonly wall: Wall? = none,
  pub readonly calm_for: Size = 0,
  pub readonly has_grown: Bool = false,
  pub readonly age: Size = 0,
  pub readonly generation: Size = 1,
}
  // Whatever is done to it, it stays of its generation, and only time adds to its age.
  claim every method { @generation == old @generation }
  claim every method except [tick, run] { @age == old @age }
  claim @stock.patches.size == @shape.spots.size
  // The watch is over the whole lining, and over every candidate of the shape as it is now.
  claim if @watch is some(watch) {
    watch.exposure.size == @shape.spots.size and watch.cuts() == cuts.candidates(@shape)
  }
  // There's a wall as soon as the watch gives a verdict, and only there. The watch then stops.
  claim if @wall is none { @watch?.verdict() is none }
  claim if @wall is some(wall) {
    @watch is some(watch) and watch.verdict() == wall.cut and wall.sides == wall.cut.sides(@shape)
  }
  // A wall is straight, and leaves two daughters that are each in one piece and large enough.
  claim if @wall is some(wall) { wall.cut.parts(@shape, wall.sides) }
  // A cell is watched once it has been calm for 240 ticks with both proteins, and only then.
  claim (@watch is not none)
    == (@calm_for >= 240 and @stock.supplied.min_d > 0 and @stock.supplied.min_e > 0)
  // It never stalls: from then on, every 24th tick has brought a reading, or gone into its wall.
  claim if @watch is some(watch) {
    watch.readings * 24 + (@wall?.age else 0) == (@calm_for - 240) / 24 * 24 + 24
  }
  // A wall takes at least 1,100 ticks to close, and is never left open at 2,600.
  claim if @wall is some(wall) {
    if wall.is_sealed { wall.age >= 1100 } else { wall.age < 2600 }
  }

pub fn Cell.new(take spots: List<Spot>) -> Cell {
  claim result.stock.supplied == Amounts {} and result.shape.spots == spots and result.is_fresh()
  claim result.generation == 1 and result.age == 0

  Cell { stock: Stock.empty(spots.size), shape: Shape(spots) }
}

// Nothing has been measured, no wall is closing, and the wait for calm has just begun.
pub spec fn Cell.is_unmeasured(self) -> Bool { @watch is none and @wall is none and @calm_for == 0 }

// Its rest has just begun too.
pub spec fn Cell.is_fresh(self) -> Bool { @is_unmeasured() and not @has_grown }

// What was measured says nothing about the changed cell, so the watch starts over, and any wall is
// given up.
fn Cell.disturb(edit self) {
  (@watch, @wall, @calm_for, @has_grown) = (none, none, 0, false)
}

pub fn Cell.pour(edit self, at: Size, amounts: Amounts) {
  claim @stock.supplied.min_d == old @stock.supplied.min_d + amounts.min_d
  claim @stock.supplied.min_e == old @stock.supplied.min_e + amounts.min_e
  claim stock.is_poured(@stock.patches, old @stock.patches, at, amounts)
  claim identical(@shape, old @shape) and @is_fresh()

  @disturb()
  @stock.pour(at, amounts)
}

// Adds those of the spots that join on. They bring no protein with them.
pub fn Cell.draw_on(edit self, offered: [Spot]) {
  claim @stock.supplied == old @stock.supplied
  claim @shape.spots == old (@shape.spots + @shape.adjoining(offered))
  claim @stock.patches[..old @stock.patches.size] == old @stock.patches
  claim if @shape.spots == old @shape.spots { identical(self, old self) } else { @is_fresh() }

  added = @shape.adjoining(offered)
  if added.is_empty() { return }
  @disturb()
  @shape = Shape(@shape.spots + added)
  @stock.add_empty_patches(added.size)
}

// Whether it would grow, given rest, room and protein.
pub fn Cell.is_young(self) -> Bool {
  claim result
    == (@stock.supplied.min_d > 0
      and @stock.supplied.min_e > 0
      and @shape.spots.size < 420
      and @wall is none)

  @stock.has_both_proteins() and @shape.spots.size < grown_size and @wall is none
}

pub fn Cell.is_resting(self) -> Bool {
  claim result == (not @has_grown and @calm_for < 1080)

  not @has_grown and @calm_for < resting_time
}

// Grows one patch by itself, which comes with a dose.
pub fn Cell.grow(edit self, spot: Spot, dose: Amounts) {
  proved require @is_young() and not @is_resting()
  require @shape.is_beside(spot)
  claim @has_grown_from(old self, dose) and @shape.spots == old @shape.spots + [spot]

  @disturb()
  @has_grown = true
  @shape = Shape(@shape.spots + [spot])
  @stock.add_empty_patches(1)
  @stock.pour(@shape.spots.size - 1, dose)
}

// It has one more patch, which holds just that dose. The rest hold what they did, and the measuring
// starts over.
pub spec fn Cell.has_grown_from(self, before: Cell, dose: Amounts) -> Bool {
  @shape.spots.size == before.shape.spots.size + 1
    and @stock.patches == before.stock.patches + [Patch { ready: dose.min_d, folded: dose.min_e }]
    and @stock.supplied.min_d == before.stock.supplied.min_d + dose.min_d
    and @stock.supplied.min_e == before.stock.supplied.min_e + dose.min_e
    and @is_unmeasured()
    and @has_grown
}

pub fn Cell.tick(edit self) {
  claim @stock.supplied == old @stock.supplied and identical(@shape, old @shape)
  claim @calm_for == old @calm_for + 1 and @age == old @age + 1
  claim @has_grown == old @has_grown

  // The watch only changes by a reading of this cell's patches, as they are now.
  claim if @watch is some(watch) {
    before = old @watch else Watch(cuts.candidates(@shape), @shape.spots.size)
    watch == old @watch or watch.is_read_from(before, @stock.patches)
  }

  // A wall is never given up or moved, and is sealed at the first look that finds it ready.
  claim if old @wall is some(before) {
    @wall is some(wall)
      and @watch == old @watch
      and wall.cut == before.cut
      and wall.age >= before.age
      and wall.is_sealed == (before.is_sealed or (wall.age > before.age and wall.is_ready(@stock)))
  }

  @stock.tick(@shape.links)
  @calm_for += 1
  @age += 1
  if @calm_for % reading_interval != 0 { return }
  if edit @wall is some(wall) {
    wall.close(@stock)
  } else if @calm_for >= settling_time and @stock.has_both_proteins() {
    @wall = take_reading(edit @watch, @shape, @stock)
  }
}

pub fn Cell.run(edit self, ticks: Size) {
  claim @has_run_from(old self, ticks)

  for done in 0..ticks {
    // The claim holds after each tick, and a new wall is no older than the run.
    invariant @has_run_from(old self, done)
    invariant if old @wall is none and @wall is some(wall) { wall.age + @calm_for % 24 <= done }

    @tick()
  }
}

// It's the same cell with the same amounts, that many ticks later. A wall that it had started is
// still at its cut, and 2,616 ticks are enough to seal it. A new one takes at least 1,100.
pub spec fn Cell.has_run_from(self, before: Cell, ticks: Int) -> Bool {
  identical(@shape, before.shape)
    and @stock.supplied == before.stock.supplied
    and @calm_for == before.calm_for + ticks
    and @has_grown == before.has_grown
    and @age == before.age + ticks
    and @generation == before.generation
    and if before.wall is some(started) {
      @wall is some(wall)
        and @watch == before.watch
        and wall.cut == started.cut
        and (wall.is_sealed or (ticks < 2616 and not started.is_sealed))
    } else {
      ticks >= 1100 or @wall?.is_sealed != true
    }
}

// Returns the wall that the reading starts, if it does.
fn take_reading(edit kept: Watch?, body: Shape, held: Stock) -> Wall? {
  var watch = kept.take() else Watch(cuts.candidates(body), body.spots.size)
  watch.read(held.patches)
  wall = watch.verdict().map(cut => Wall { cut, sides: cut.sides(body) })
  kept = watch
  wall
}

// The last gap stays open until the slosh passes through level. A daughter that was shut off at low
// tide might have too little MinD to keep a rhythm.
fn Wall.close(edit self, held: Stock) {
  @age += reading_interval
  if @age >= longest_pinch or (@age >= pinching_time and is_level(held, @sides)) {
    @is_sealed = true
  }
}

// What the claims mean by ready: it has had its time, and the MinD is level or has had long enough.
pub spec fn Wall.is_ready(self, held: Stock) -> Bool {
  @age >= 2600 or (@age >= 1100 and is_fairly_shared(held, @sides))
}

// Each daughter would get her share of the MinD by area, to within 4% of the smaller share.
pub spec fn is_fairly_shared(held: Stock, sides: [Bool]) -> Bool {
  first = stock.those_on(held.patches, sides, true)
  share = held.supplied.min_d * first.size / max(sides.size, 1)
  error = (first.sum(patch => patch.total(:min_d)) - share).abs()
  error * 100 <= 4 * min(share, held.supplied.min_d - share)
}

fn is_level(held: Stock, sides: [Bool]) -> Bool {
  claim result == is_fairly_shared(held, sides)

  var min_d = 0, area = 0
  for at, patch in held.patches {
    invariant area == stock.those_on(held.patches[..at], sides, true).size
    invariant min_d == stock.those_on(held.patches[..at], sides, true).sum(p => p.total(:min_d))

    if not sides[at] { continue }
    min_d += patch.total(:min_d)
    area += 1
  }

  share = held.supplied.min_d * area / max(sides.size, 1)
  (min_d - share).abs() * 25 <= min(share, held.supplied.min_d - share)
}

// The two cells that this one has become, once its wall is sealed.
pub fn Cell.daughters(self) -> (Cell, Cell)? {
  claim (result is not none) == (@wall?.is_sealed == true)

  // They share each protein exactly.
  claim if result is some((first, second)) {
    first.stock.supplied.min_d + second.stock.supplied.min_d == @stock.supplied.min_d
      and first.stock.supplied.min_e + second.stock.supplied.min_e == @stock.supplied.min_e
  }

  // Neither is a crumb.
  claim if result is some((first, second)) {
    smaller = min(first.shape.spots.size, second.shape.spots.size)
    smaller >= 140 and smaller * 5 >= @shape.spots.size
  }

  // Neither is held to what was measured in her mother.
  claim if result is some((first, second)) { first.is_fresh() and second.is_fresh() }

  // Both are newborn, and of the next generation.
  claim if result is some((first, second)) {
    first.age == second.age == 0 and first.generation == second.generation == @generation + 1
  }

  // They part along the watch's verdict, and every patch stays on its own side with all it holds.
  claim if result is some((first, second)) {
    @watch?.verdict() is some(cut)
      and first.shape.spots == stock.those_on(@shape.spots, cut.sides(@shape), true)
      and first.stock.patches == stock.those_on(@stock.patches, cut.sides(@shape), true)
      and second.shape.spots == stock.those_on(@shape.spots, cut.sides(@shape), false)
      and second.stock.patches == stock.those_on(@stock.patches, cut.sides(@shape), false)
  }

  if @wall is some(wall) and wall.is_sealed {
    (first, second) = @stock.split(wall.sides)
    generation = @generation + 1
    return (
      Cell { shape: Shape(@spots_on(wall.sides, true)), stock: first, generation },
      Cell { shape: Shape(@spots_on(wall.sides, false)), stock: second, generation },
    )
  }

  none
}

pub fn Cell.spots_on(self, sides: [Bool], side: Bool) -> List<Spot> {
  require sides.size == @shape.spots.size
  claim result == stock.those_on(@shape.spots, sides, side)
  claim result.size == stock.those_on(@stock.patches, sides, side).size
  claim result.size == sides.count(other => other == side)

  var spots = List<Spot>()
  for at, spot in @shape.spots {
    if sides[at] == side { spots.push(spot) }
  }

  spots
}
