// Cells that part, once their walls are sealed.
part of world

// What a mother had, what each daughter got, and the step at which they parted.
pub data Division { mother: Int, supplied: Amounts, shares: (Amounts, Amounts), step: Int }

fn World.divide_all_ready(edit self) {
  claim every _, cell in @dish.cells { cell.wall?.is_sealed != true }
  claim @dish.has_only_divided_since(old @dish)

  ids = @dish.cells.keys()
  for at, id in ids {
    invariant every other, cell in @dish.cells {
      cell.wall?.is_sealed != true or ids[at..].has(other)
    }

    @divide_if_ready(id)
  }
}

fn World.divide_if_ready(edit self, id: Int) {
  claim @dish.has_only_divided_since(old @dish)
  claim every other, cell in @dish.cells {
    if cell.wall?.is_sealed == true {
      other != id and identical((old @dish).cells.get(other), some(cell))
    }
  }

  (parting, supplied) = (@middle_of_wall(id), @supplied_to(id))
  (first, second) = @dish.divide(id) else return
  mother = @bodies.swap_remove(id) else panic("every cell has a body")
  for daughter in [first, second] {
    cell = @dish.cells.get(daughter) else panic("a daughter is in the dish")
    @bodies[daughter] = mother.daughter(cell.shape.spots)
  }

  shares = (@supplied_to(first), @supplied_to(second))
  @last_division = Division { mother: id, supplied, shares, step: @steps }

  if parting is some(place) { @ripple(place, 22, palette.gold) }
}

fn World.supplied_to(self, id: Int) -> Amounts {
  @dish.cells.get(id)?.stock.supplied else Amounts {}
}

fn World.middle_of_wall(self, id: Int) -> Vec2? {
  cell = try @dish.cells.get(id)
  wall = try cell.wall
  @bodies.get(id)?.pose
    .to_dish(figure.middle_of(wall.cut.severed.map(link => cell.shape.spots[link.a])))
}
