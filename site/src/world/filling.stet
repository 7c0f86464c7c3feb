// Giving a dose to each of a cell's patches, a few at a time.
part of world

// A pipette that's working its way through a cell's patches, in the order they were drawn.
data Filling { id: Int, next: Size, end: Size, dose: Amounts }

// Starts giving a dose to each of a cell's patches, from patch `first` on.
pub fn World.fill(edit self, id: Int, first: Size, dose: Amounts) {
  end = @dish.cells.get(id)?.shape.spots.size else return
  @fillings.push(Filling { id, next: first, end, dose })
}

// Whether a filling has yet to ask the flask for some of this protein, for this cell.
pub fn World.will_fill(self, id: Int, protein: Protein) -> Bool {
  @fillings.any(one => one.id == id and one.next < one.end and one.dose.of(protein) > 0)
}

fn World.fill_all(edit self) {
  claim if old @fillings.is_empty() { identical(@dish, old @dish) }
  claim @dish.differs_only_in(old @dish, old @fillings.map(filling => filling.id))

  for filling in replace(edit @fillings, []) { @fill_some(filling) }
}

// A small cell is filled in about a second, and a large one in about the time of one slosh. The
// patches that are filled first start first, and that sets the waves going.
fn World.fill_some(edit self, filling: Filling) {
  claim @dish.differs_only_in(old @dish, [filling.id])

  Filling { id, next, end, dose } = filling
  place = @place_of(id, next) else return
  stop = min(next + max(7, end / 190), end)
  for at in next..stop { @dish.pour(id, at, dose) }

  if stop < end { @fillings.push(Filling { ..filling, next: stop }) }
  if @steps % 4 == 0 {
    @ripple(place, 5, palette.color_of(if @steps % 8 == 0 { :min_d } else { :min_e }))
  }
}

// Where one of a cell's patches is in the dish.
fn World.place_of(self, id: Int, at: Size) -> Vec2? {
  spot = try @dish.cells.get(id)?.shape.spots.get(at)
  @bodies.get(id)?.pose.to_dish(figure.point_of(spot))
}
