// The dish of cells, and the flasks that they're filled from. There's a fixed stock of each
// protein, and every molecule is either in a flask or in a cell.
import ./cell { Cell }
import ./shape { Spot }
import ./stock { Amounts }

pub const whole_stock = Amounts { min_d: 12_000_000, min_e: 10_000_000 }

// What one patch needs for a steady rhythm.
pub const usual_dose = Amounts { min_d: 1000, min_e: 800 }

// Cells are numbered from 1, and a number is never used again.
pub type Dish { pub readonly cells: Map<Int, Cell>, pub readonly flasks: Amounts, next_id: Int = 1 }
  claim @flasks.min_d + @cells.values().sum(cell => cell.stock.supplied.min_d) == whole_stock.min_d
  claim @flasks.min_e + @cells.values().sum(cell => cell.stock.supplied.min_e) == whole_stock.min_e
  claim every id, _ in @cells { id < @next_id }

pub fn Dish.new() -> Dish { Dish { cells: Map(), flasks: whole_stock } }

// Adds an empty cell, and returns its number.
pub fn Dish.add(edit self, take spots: List<Spot>) -> Int {
  claim @flasks == old @flasks

  @cells[@next_id] = Cell(spots)
  @next_id += 1
  @next_id - 1
}

pub fn Dish.grow(edit self, id: Int, spots: [Spot]) {
  claim @flasks == old @flasks

  if edit @cells.get(id) is some(cell) { cell.grow(spots) }
}

// Pours into one patch as much of what's wanted as the flasks still hold.
pub fn Dish.pour(edit self, id: Int, at: Size, wanted: Amounts) {
  claim if (old @cells).has(id) {
    @flasks.min_d == max(old @flasks.min_d - wanted.min_d, 0)
      and @flasks.min_e == max(old @flasks.min_e - wanted.min_e, 0)
  }

  poured = Amounts {
    min_d: min(wanted.min_d, @flasks.min_d),
    min_e: min(wanted.min_e, @flasks.min_e),
  }

  if poured == Amounts {} { return }
  if edit @cells.get(id) is some(cell) {
    cell.pour(at, poured)
    @flasks.min_d -= poured.min_d
    @flasks.min_e -= poured.min_e
  }
}

// Takes a cell out, and returns its protein to the flasks.
pub fn Dish.rinse(edit self, id: Int) {
  claim not @cells.has(id)

  cell = @cells.swap_remove(id) else return
  @flasks.min_d += cell.stock.supplied.min_d
  @flasks.min_e += cell.stock.supplied.min_e
}

pub fn Dish.run(edit self, ticks: Size) {
  claim @flasks == old @flasks

  for _, edit cell in @cells {
    for _ in 0..ticks { cell.tick() }
  }
}

// Replaces a cell by its daughters if its wall is sealed, and returns their numbers.
pub fn Dish.divide(edit self, id: Int) -> (Int, Int)? {
  claim @flasks == old @flasks
  claim if result is some((first, second)) {
    (old @cells).get(id)?.daughters() is some(daughters)
      and identical(@cells.get(first), some(daughters.0))
      and identical(@cells.get(second), some(daughters.1))
      and not @cells.has(id)
  } else {
    identical(self, old self) and @cells.get(id)?.daughters() is none
  }

  (first, second) = try @cells.get(id)?.daughters()
  _ = @cells.swap_remove(id)
  @cells[@next_id] = first
  @cells[@next_id + 1] = second
  @next_id += 2
  (@next_id - 2, @next_id - 1)
}
