import ./samples { box }
import ./patch

// The usual dose, with a little more MinD toward the left to start the sloshing.
fn filled_rod(length: Int, width: Int) -> Cell {
  var rod = Cell(box(length, width))
  for at, spot in box(length, width) {
    rod.pour(at, Amounts { min_d: 1100 - 200 * spot.x / length, min_e: 800 })
  }

  rod
}

fn tick_until_divided(edit cell: Cell, most_ticks: Int) -> (Cell, Cell)? {
  for _ in 0..most_ticks {
    cell.tick()
    if cell.daughters() is some(both) { return both }
  }

  none
}

test "a rod divides at its middle, and its daughters share its protein exactly" {
  var rod = filled_rod(36, 11)
  supplied = rod.stock.supplied
  (left, right) = tick_until_divided(edit rod, 10_000) else panic("it didn't divide")
  expect left.shape.spots.size + right.shape.spots.size == 36 * 11
  expect (left.shape.spots.size - right.shape.spots.size).abs() <= 3 * 11
  expect left.shape.spots.all(spot => spot.x < 21) and right.shape.spots.all(spot => spot.x >= 15)
  expect left.stock.supplied.min_d + right.stock.supplied.min_d == supplied.min_d
  expect left.stock.supplied.min_e + right.stock.supplied.min_e == supplied.min_e

  // The wall waited for the slosh to pass through level.
  for daughter in [left, right] {
    expect 950 < daughter.stock.supplied.min_d / daughter.shape.spots.size < 1070
  }
}

test "a cell with only one of the proteins isn't measured" (protein: patch.Protein) {
  var rod = Cell(box(36, 11))
  rod.pour(0, Amounts.only(protein, 400_000))
  expect tick_until_divided(edit rod, 600) is none and rod.watch is none
}

test "a cell that's flooded with MinE has no clear low, and waits" {
  var rod = filled_rod(36, 11)
  for at in 0..36 * 11 { rod.pour(at, Amounts { min_e: 9000 }) }
  expect tick_until_divided(edit rod, 10_000) is none
  expect rod.wall is none and (rod.watch?.readings else 0) > 400
}

test "pouring or drawing calls off a wall, and starts the watch over" {
  var poured = filled_rod(36, 11)
  while poured.wall is none { poured.tick() }
  var drawn_on = copy poured, untouched = copy poured
  poured.pour(0, Amounts { min_e: 1 })
  drawn_on.draw_on([Spot { x: 36, y: 0 }])
  untouched.draw_on([Spot { x: 50, y: 50 }])
  expect poured.wall is none and poured.watch is none
  expect drawn_on.wall is none
    and drawn_on.watch is none
    and drawn_on.stock.patches.size == 36 * 11 + 1
  expect untouched.wall is not none
}

test "an upright rod is cut straight across too" {
  var rod = Cell(box(11, 36))
  for at, spot in box(11, 36) {
    rod.pour(at, Amounts { min_d: 1100 - 5 * spot.y, min_e: 800 })
  }

  (top, bottom) = tick_until_divided(edit rod, 10_000) else panic("it didn't divide")
  expect rod.watch?.candidates.count(candidate => candidate.cut.facing == Spot { x: 0, y: 64 }) == 7
  expect top.shape.spots.all(spot => spot.y < 21) and bottom.shape.spots.all(spot => spot.y >= 15)
}

test "a calm cell is first read at its 240th tick, and then at every 24th" {
  var rod = filled_rod(36, 11), read_at = List<Int>()
  for tick in 1..=320 {
    before = rod.watch?.readings
    rod.tick()
    if rod.watch?.readings != before { read_at.push(tick) }
  }

  expect read_at == [240, 264, 288, 312]
}

test "a wall closes in the end, even if the MinD never comes level" {
  // With next to no MinE, the MinD stays stuck at the end where it was poured.
  var rod = Cell(box(36, 11))
  rod.pour(0, Amounts { min_d: 100_000, min_e: 1 })
  while rod.wall is none and rod.calm_for < 10_000 { rod.tick() }
  expect tick_until_divided(edit rod, 2615) is none
  expect tick_until_divided(edit rod, 1) is not none
}

test "being watched or pinched doesn't change the waves" {
  var rod = filled_rod(36, 11)
  var alone = copy rod.stock
  for _ in 0..8000 {
    rod.tick()
    alone.tick(rod.shape.links)
  }

  expect rod.wall?.is_sealed == true and rod.stock == alone
}
