import ./patch { Protein }
import ./samples { box }

// Counts every molecule one patch at a time, without trusting any total.
fn count_all(dish: Dish, protein: Protein) -> Int {
  in_cells = dish.cells.values().sum(cell => cell.stock.patches.sum(patch => patch.total(protein)))
  dish.flasks.of(protein) + in_cells
}

type Deed = add | draw_on(u8) | pour(id: u8, min_d: u32, min_e: u32) | rinse(u8) | run

test "pouring stops when a flask runs dry, and rinsing fills it again" {
  var dish = Dish()
  id = dish.add(box(3, 3))
  dish.pour(id, 4, Amounts { min_d: 20_000_000, min_e: 7 })
  expect dish.flasks == Amounts { min_d: 0, min_e: 9_999_993 }
  expect dish.cells.get(id)?.stock.supplied == Amounts { min_d: 12_000_000, min_e: 7 }
  dish.run(50)
  dish.rinse(id)
  expect dish.flasks == whole_stock and dish.cells.is_empty()
}

test "a mother is replaced by two daughters with new numbers" {
  var dish = Dish()
  id = dish.add(box(36, 11))
  for at, spot in box(36, 11) {
    dish.pour(id, at, Amounts { min_d: 1100 - 5 * spot.x, min_e: 800 })
  }

  expect dish.divide(id) is none
  dish.run(10_000)
  expect dish.divide(id) == (2, 3)
  expect dish.cells.keys() == [2, 3]
  expect count_all(dish, :min_d) == 12_000_000 and count_all(dish, :min_e) == 10_000_000
}

test "nothing that a student does makes or loses a molecule" (deeds: List<Deed>) {
  var dish = Dish()
  for deed in deeds {
    match deed {
      :add => _ = dish.add(box(2, 2))
      :draw_on(id) => dish.draw_on(id % 4, box(3, 2))
      :pour(id, min_d, min_e) => dish.pour(id % 4, 3, Amounts { min_d, min_e })
      :rinse(id) => dish.rinse(id % 4)
      :run => dish.run(5)
    }

    expect count_all(dish, :min_d) == 12_000_000 and count_all(dish, :min_e) == 10_000_000
  }
}

test "each cell holds just what was poured into it" (deeds: List<Deed>) {
  var dish = Dish(), ledger = Map<Int, (Int, Int)>()
  for deed in [Deed.add, :add] + deeds {
    match deed {
      :add => ledger[dish.add(box(2, 2))] = (0, 0)
      :draw_on(id) => dish.draw_on(id % 4, box(3, 2))
      :pour(id, min_d, min_e) => {
        left_d = 12_000_000 - ledger.values().sum(held => held.0)
        left_e = 10_000_000 - ledger.values().sum(held => held.1)
        dish.pour(id % 4, 3, Amounts { min_d, min_e })
        if edit ledger.get(id % 4) is some(held) {
          held = (held.0 + min(Int(min_d), left_d), held.1 + min(Int(min_e), left_e))
        }
      }
      :rinse(id) => {
        dish.rinse(id % 4)
        _ = ledger.swap_remove(id % 4)
      }
      :run => dish.run(5)
    }

    expect dish.cells.size == ledger.size
    for id, held in ledger {
      patches = dish.cells.get(id)?.stock.patches else panic("it's gone")
      expect (patches.sum(p => p.total(:min_d)), patches.sum(p => p.total(:min_e))) == held
    }
  }
}
