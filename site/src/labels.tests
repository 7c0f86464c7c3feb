import ./figure
import ./specimens { Slide }
import ./world_helpers { place_cell }

test "each cell's number is on that cell, whatever its shape, in a wide window or a tall one" {
  world = specimens.lay_out(each(Slide.all), each(1.6, 0.6))
  labels = labels_on(world)
  expect labels.map(label => label.id) == world.dish.cells.keys()
  for Label { id, at } in labels {
    expect (world.bodies.get(id)?.cover_at((at - 0.5) * world.view) else 0) > 0.95
  }
}

test "a number stays on its cell as that grows, and ends up clear of its middle" {
  var world = World()
  world.set_growth(true)
  place_cell(edit world, figure.disc(shading.vec2(0, 0), 6.8))
  for _ in 0..18 * 60 {
    world.step()
    body = world.bodies.values()[0]
    expect body.outline.sample(body.label) > 0.95
  }

  body = world.bodies.values()[0]
  expect body.area == 420 and (body.label - body.pose.pivot).length() > 7
}
