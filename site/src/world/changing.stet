// The five ways in which the student changes a dish. Each makes it theirs, and nothing else sets
// `belongs_to_student` or takes it back. A slide is laid out without them, by World.new.
part of world

pub fn World.set_growth(edit self, cells_grow: Bool) {
  if cells_grow != @cells_grow { (@cells_grow, @belongs_to_student) = (cells_grow, true) }
}

// Adds an empty cell, and returns its number.
pub fn World.add(edit self, spots: [Spot], pose: Pose) -> Int {
  @belongs_to_student = true
  @put_in(spots, pose)
}

pub fn World.draw_on(edit self, id: Int, spots: [Spot]) {
  pose = @bodies.get(id)?.pose else return
  shape = @dish.cells.get(id)?.shape else return
  added = thickness.reachable(@free_among(shape.adjoining(spots), pose, id), shape.spots)
  if added.is_empty() { return }
  had = shape.spots.size
  @dish.draw_on(id, added)
  if @dish.cells.get(id) is some(cell) {
    @bodies[id] = Body(cell.shape.spots, pose)
    if cell.shape.spots.size > had { @belongs_to_student = true }
  }
}

// One squirt of a pipette. A larger cell gets a larger one, or it would take too long to change.
pub fn World.pour(edit self, place: Vec2, radius: F32, protein: Protein) {
  id = @cell_at(place) else return
  point = @bodies.get(id)?.pose.to_cell(place) else return
  spots = copy @dish.cells.get(id)?.shape.spots else return
  if @dish.flasks.of(protein) == 0 { return }
  for at, spot in spots {
    invariant (identical(@dish, old @dish) and @belongs_to_student == old @belongs_to_student)
      or (@belongs_to_student and @dish.flasks.of(protein) < old @dish.flasks.of(protein))

    if (figure.point_of(spot) - point).length() > radius { continue }
    @dish.pour(id, at, Amounts.only(protein, 30 + spots.size / 50))
    @belongs_to_student = true
  }

  // A pipette that's held squirts 60 times a second, which would be too many ripples.
  if @ripples.all(ripple => ripple.age > 0.15 or ripple.widest.radius != 2 * radius) {
    @ripple(place, 2 * radius, palette.color_of(protein))
  }
}

pub fn World.rinse(edit self, id: Int) {
  // The cell and its body are kept just as they are. With no such cell, the earlier one stays.
  claim if (old @dish).cells.has(id) {
    @dish.rinsed?.id == id
      and identical(@dish.rinsed?.cell, (old @dish).cells.get(id))
      and identical(@belongings?.body, (old @bodies).get(id))
  } else {
    identical(self, old self)
  }

  body = @bodies.swap_remove(id) else return
  @dish.rinse(id)
  @belongs_to_student = true
  @belongings = Belongings { body, fillings: @fillings.filter(filling => filling.id == id) }
  @fillings.retain(filling => filling.id != id)
  @ripple(body.pose.at, body.reach + 6, palette.envelope)
}
