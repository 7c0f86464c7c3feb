// The dish of cells, and the flasks that they're filled from. There's a fixed stock of each
// protein, and every molecule is either in a flask or in a cell.
import ./cell { Cell, ticks_a_second }
import ./patch { Protein }
import ./record { Row }
import ./shape { Spot }
import ./stock { Amounts }

pub const whole_stock = Amounts { min_d: 12_000_000, min_e: 10_000_000 }

// What one patch needs for a steady rhythm.
pub const usual_dose = Amounts { min_d: 1000, min_e: 800 }

// A cell as it was when it was rinsed. Its protein is back in the flasks, so this only says what it
// would take out of them again.
pub data Rinsed { id: Int, cell: Cell }

// Cells are numbered from 1, and a number never goes to another. `ticks` is how long the dish has
// run, and the record's oldest row is first. `rinsed` is the last cell to be rinsed, until it's
// back.
pub type Dish {
  pub readonly cells: Map<Int, Cell>,
  pub readonly flasks: Amounts,
  pub readonly record: List<Row> = [],
  pub readonly ticks: Size = 0,
  pub readonly rinsed: Rinsed? = none,
  next_id: Int = 1,
}
  claim @flasks.min_d + @cells.values().sum(cell => cell.stock.supplied.min_d) == whole_stock.min_d
  claim @flasks.min_e + @cells.values().sum(cell => cell.stock.supplied.min_e) == whole_stock.min_e
  claim every id, _ in @cells { id < @next_id }
  // Only a division touches the record, and only running moves the clock.
  claim every method except [divide] { @record == old @record }
  claim every method except [run] { @ticks == old @ticks }
  // A cell that's in the record is gone for good, so none is there twice.
  claim every row in @record { row.mother < @next_id and not @cells.has(row.mother) }
  claim every later, row in @record {
    every earlier in 0..later { @record[earlier].mother != row.mother }
  }
  // No time passes for a rinsed cell, and nothing else changes it.
  claim every method except [rinse, undo_rinse] { identical(@rinsed, old @rinsed) }
  // It's never there twice: it isn't in the dish, it hasn't divided, and no new cell gets its
  // number.
  claim if @rinsed is some(away) {
    not @cells.has(away.id)
      and away.id < @next_id
      and every row in @record { row.mother != away.id }
  }

pub fn Dish.new() -> Dish { Dish { cells: Map(), flasks: whole_stock } }

// Every cell but these is just as it was, and no other has come or gone.
pub spec fn Dish.differs_only_in(self, before: Dish, ids: [Int]) -> Bool {
  every id: Int {
    ids.has(id) or identical(@cells.get(id), before.cells.get(id))
  }
}

// Adds an empty cell, and returns its number.
pub fn Dish.add(edit self, take spots: List<Spot>) -> Int {
  claim @flasks == old @flasks and @differs_only_in(old self, [result])
  claim not (old @cells).has(result)
  claim @cells.get(result) is some(cell)
    and cell.shape.spots == spots
    and cell.stock.supplied == Amounts {}

  @cells[@next_id] = Cell(spots)
  @next_id += 1
  @next_id - 1
}

pub fn Dish.draw_on(edit self, id: Int, spots: [Spot]) {
  claim @flasks == old @flasks and @differs_only_in(old self, [id])
  claim @cells.get(id)?.stock.supplied == (old @cells).get(id)?.stock.supplied

  // The cell takes the spots that join on, and starts over if there are any.
  claim if (old @cells).get(id) is some(before) {
    @cells.get(id) is some(cell)
      and cell.shape.spots == before.shape.spots + before.shape.adjoining(spots)
      and if cell.shape.spots == before.shape.spots {
        identical(cell, before)
      } else {
        cell.is_fresh()
      }
  }

  if edit @cells.get(id) is some(cell) { cell.draw_on(spots) }
}

// The flasks that have less left than is wanted.
pub fn Dish.short_flasks(self, wanted: Amounts) -> List<Protein> {
  claim result.has(:min_d) == (@flasks.min_d < wanted.min_d)
  claim result.has(:min_e) == (@flasks.min_e < wanted.min_e)

  Protein.all.filter(protein => @flasks.of(protein) < wanted.of(protein))
}

// A cell grows one patch, which brings exactly the usual dose out of the flasks.
pub fn Dish.grow(edit self, id: Int, spot: Spot) {
  proved require @cells.get(id) is some(cell) and cell.is_young() and not cell.is_resting()
  proved require @flasks.min_d >= 1000 and @flasks.min_e >= 800
  claim @flasks.min_d == old @flasks.min_d - 1000 and @flasks.min_e == old @flasks.min_e - 800
  claim @differs_only_in(old self, [id])
  claim (old @cells).get(id) is some(before)
    and @cells.get(id) is some(cell)
    and cell.has_grown_from(before, Amounts { min_d: 1000, min_e: 800 })
    and cell.shape.spots == before.shape.spots + [spot]

  if edit @cells.get(id) is some(cell) {
    cell.grow(spot, usual_dose)
    @flasks.min_d -= usual_dose.min_d
    @flasks.min_e -= usual_dose.min_e
  }
}

// Pours into one patch as much of what's wanted as the flasks still hold.
pub fn Dish.pour(edit self, id: Int, at: Size, wanted: Amounts) {
  claim if (old @cells).has(id) {
    @flasks.min_d == max(old @flasks.min_d - wanted.min_d, 0)
      and @flasks.min_e == max(old @flasks.min_e - wanted.min_e, 0)
  }

  // All that leaves the flasks goes into that patch of that cell, which starts over.
  claim @differs_only_in(old self, [id])
  claim if @flasks == old @flasks {
    identical(self, old self)
  } else {
    (old @cells).get(id) is some(before)
      and @cells.get(id) is some(cell)
      and cell.stock.supplied.min_d
        == before.stock.supplied.min_d + old @flasks.min_d - @flasks.min_d
      and cell.stock.supplied.min_e
        == before.stock.supplied.min_e + old @flasks.min_e - @flasks.min_e
      and stock.is_poured(cell.stock.patches, before.stock.patches, at, (old self).can_give(wanted))
      and identical(cell.shape, before.shape)
      and cell.is_fresh()
  }

  poured = Amounts {
    min_d: min(wanted.min_d, @flasks.min_d),
    min_e: min(wanted.min_e, @flasks.min_e),
  }

  if poured == Amounts {} { return }
  if edit @cells.get(id) is some(cell) {
    cell.pour(at, poured)
    @flasks.min_d -= poured.min_d
    @flasks.min_e -= poured.min_e
  }
}

pub spec fn Dish.can_give(self, wanted: Amounts) -> Amounts {
  Amounts { min_d: min(wanted.min_d, @flasks.min_d), min_e: min(wanted.min_e, @flasks.min_e) }
}

// Takes a cell out, and returns its protein to the flasks.
pub fn Dish.rinse(edit self, id: Int) {
  spec held = (old @cells).get(id)?.stock.supplied else Amounts {}
  claim not @cells.has(id) and @differs_only_in(old self, [id])
  claim @flasks.min_d == old @flasks.min_d + held.min_d
  claim @flasks.min_e == old @flasks.min_e + held.min_e

  // It takes the place of any that was rinsed earlier, just as it is.
  claim if (old @cells).get(id) is some(cell) {
    identical(@rinsed, some(Rinsed { id, cell }))
  } else {
    identical(self, old self)
  }

  cell = @cells.swap_remove(id) else return
  @flasks.min_d += cell.stock.supplied.min_d
  @flasks.min_e += cell.stock.supplied.min_e
  @rinsed = Rinsed { id, cell }
}

// Puts the rinsed cell back, and takes its protein out of the flasks again.
pub fn Dish.undo_rinse(edit self) {
  proved require @rinsed is some(away) and @can_refill(away.cell)
  claim @has_got_back(old self)

  Rinsed { id, cell } = @rinsed.take() else panic("a cell was rinsed")
  @flasks.min_d -= cell.stock.supplied.min_d
  @flasks.min_e -= cell.stock.supplied.min_e
  @cells[id] = cell
}

pub spec fn Dish.can_refill(self, cell: Cell) -> Bool {
  @flasks.min_d >= cell.stock.supplied.min_d and @flasks.min_e >= cell.stock.supplied.min_e
}

// The rinsed cell is back just as it was, and can't come back again. Nothing else is wound back.
pub spec fn Dish.has_got_back(self, before: Dish) -> Bool {
  before.rinsed is some(away)
    and identical(@cells.get(away.id), some(away.cell))
    and @rinsed is none
    and not before.cells.has(away.id)
    and @differs_only_in(before, [away.id])
    and @flasks.min_d == before.flasks.min_d - away.cell.stock.supplied.min_d
    and @flasks.min_e == before.flasks.min_e - away.cell.stock.supplied.min_e
    and @record == before.record
    and @ticks == before.ticks
}

pub fn Dish.run(edit self, ticks: Size) {
  claim @flasks == old @flasks and @cells.keys() == old @cells.keys()
  claim @ticks == old @ticks + ticks
  claim every id, before in old @cells {
    @cells.get(id) is some(cell) and cell.has_run_from(before, ticks)
  }

  @ticks += ticks
  for _, edit cell in @cells { cell.run(ticks) }
}

// The flasks are as they were, and so is each cell that was there, unless its wall was sealed and
// it's gone.
pub spec fn Dish.has_only_divided_since(self, before: Dish) -> Bool {
  @flasks == before.flasks and @next_id >= before.next_id and every id: Int {
    id >= before.next_id
      or identical(@cells.get(id), before.cells.get(id))
      or (not @cells.has(id) and before.cells.get(id)?.wall?.is_sealed == true)
  }
}

// Replaces a cell by its daughters if its wall is sealed, and returns their numbers.
pub fn Dish.divide(edit self, id: Int) -> (Int, Int)? {
  claim @has_only_divided_since(old self)
  claim if result is some((first, second)) {
    (old @cells).get(id)?.daughters() is some(daughters)
      and identical(@cells.get(first), some(daughters.0))
      and identical(@cells.get(second), some(daughters.1))
      and not @cells.has(id)
      and first != second
      and not (old @cells).has(first)
      and not (old @cells).has(second)
      and @differs_only_in(old self, [id, first, second])
  } else {
    identical(self, old self) and @cells.get(id)?.daughters() is none
  }

  // The record gains one row, which has this division's true numbers.
  claim if result is some((first, second)) {
    @record.last() is some(row)
      and @record == old @record + [row]
      and (row.mother, row.first, row.second) == (id, first, second)
      and is_true(row, old self, self)
  }

  mother = try @cells.get(id)
  (first, second) = try mother.daughters()
  (first_patches, second_patches) = (first.shape.spots.size, second.shape.spots.size)
  @record.push(Row {
    seconds: @ticks / ticks_a_second,
    mother: id,
    generation: mother.generation,
    age: mother.age / ticks_a_second,
    patches: mother.shape.spots.size,
    first: @next_id,
    first_patches,
    second: @next_id + 1,
    second_patches,
    percent: min(first_patches, second_patches) * 100 / mother.shape.spots.size,
  })

  _ = @cells.swap_remove(id)
  @cells[@next_id] = first
  @cells[@next_id + 1] = second
  @next_id += 2
  (@next_id - 2, @next_id - 1)
}

// The row describes its mother as she was before, and its daughters as they are after. They share
// her patches, and the times and the percentage are rounded down.
spec fn is_true(row: Row, before: Dish, after: Dish) -> Bool {
  mother = before.cells.get(row.mother) else return false
  smaller = min(row.first_patches, row.second_patches)
  row.seconds * 360 <= before.ticks < (row.seconds + 1) * 360
    and row.age * 360 <= mother.age < (row.age + 1) * 360
    and row.generation == mother.generation
    and row.patches == mother.shape.spots.size == row.first_patches + row.second_patches
    and row.first < row.second
    and after.cells.get(row.first)?.shape.spots.size == row.first_patches
    and after.cells.get(row.second)?.shape.spots.size == row.second_patches
    and row.percent * row.patches <= smaller * 100 < (row.percent + 1) * row.patches
}
