import ./samples { box }
import ./shape { Shape }

// A rod 30 patches long and 4 wide, with the usual dose, and a little more MinD toward the left.
fn filled_rod(min_d: Int = 1000, min_e: Int = 800) -> (Shape, Stock) {
  rod = Shape(box(30, 4))
  var stock = Stock.empty(rod.spots.size)
  for at, spot in rod.spots {
    stock.pour(at, Amounts { min_d: min_d + 290 - 20 * spot.x, min_e })
  }

  (rod, stock)
}

test "MinD sloshes from one end of a rod to the other, again and again" {
  var (rod, stock) = filled_rod()
  var crossings = 0, is_at_left = true
  for _ in 0..6000 {
    stock.tick(rod.links)
    lead = stock.patches[0].attached(:min_d) - stock.patches[29].attached(:min_d)
    if lead.abs() > 600 and (lead > 0) != is_at_left {
      is_at_left = not is_at_left
      crossings += 1
    }
  }

  // A round trip takes about 1,300 ticks.
  expect 8 <= crossings <= 10
}

test "a rod still sloshes on a third more or less of either protein" {
  (min_d, min_e) = each((670, 800), (1330, 800), (1000, 530), (1000, 1070))
  var (rod, stock) = filled_rod(min_d, min_e)
  var leads = List<Int>()
  for _ in 0..12_000 {
    stock.tick(rod.links)
    leads.push(stock.patches[0].attached(:min_d) - stock.patches[29].attached(:min_d))
  }

  expect leads[9000..].any(lead => lead > 300) and leads[9000..].any(lead => lead < -300)
}

test "the census finds all that was poured, some of it free and some attached" {
  var (rod, stock) = filled_rod()
  expect stock.census(:min_d) == Census { free: 120_000, attached: 0 }
  for _ in 0..1000 { stock.tick(rod.links) }
  for (protein, poured) in [(Protein.min_d, 120_000), (Protein.min_e, 96_000)] {
    census = stock.census(protein)
    expect census.free > 0 and census.attached > 0 and census.free + census.attached == poured
  }
}

test "a drop spreads evenly in all four directions" {
  square = Shape(box(21, 21))
  var stock = Stock.empty(21 * 21)
  stock.pour(10 * 21 + 10, Amounts { min_e: 1_000_000 })
  for _ in 0..200 { stock.tick(square.links) }
  for (x, y) in [(0, 10), (20, 10), (10, 0), (10, 20)] {
    expect 2200 < stock.patches[y * 21 + x].free(:min_e) < 2340
  }
}

test "each side of a split keeps what was in its own patches" {
  var stock = Stock.empty(3)
  stock.pour(0, Amounts { min_d: 1, min_e: 10 })
  stock.pour(1, Amounts { min_d: 2, min_e: 20 })
  stock.pour(2, Amounts { min_d: 4, min_e: 40 })
  (first, second) = stock.split([true, false, true])
  expect first.supplied == Amounts { min_d: 5, min_e: 50 }
  expect second.supplied == Amounts { min_d: 2, min_e: 20 }
}
