import ./specimens { Slide }

test "each cell's number is on that cell, whatever its shape, in a wide window or a tall one" {
  var world = World()
  world.resize(each(1.6, 0.6))
  specimens.lay_out(edit world, each(Slide.all))
  labels = labels_on(world)
  expect labels.map(label => label.id) == world.dish.cells.keys()
  for Label { id, at } in labels {
    expect (world.bodies.get(id)?.cover_at((at - 0.5) * world.size) else 0) > 0.95
  }
}
