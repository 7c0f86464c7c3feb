// The shapes that a line draws.
import random
import shading { Vec2, vec2 }
import ./body { Pose }
import ./dish
import ./figure
import ./hand { Hand }
import ./outline
import ./samples { is_one_piece }
import ./shape { Shape, Spot }
import ./world { World }
import ./world_helpers { cell_in, dose_for, drag, move_on, patches_of, run, run_steps }

const corners = [vec2(-20, -20), vec2(20, -20), vec2(20, 20), vec2(-20, 20)]

fn straight(from: Vec2, to: Vec2) -> List<Vec2> {
  List.filled_by(41, k => from.mix(to, F32(k) / 40))
}

// Anywhere in the picture. One place in three is at its very edge, as when the pointer has left it.
fn any_place(edit rng: random.Rng, world: World) -> Vec2 {
  point = vec2(F32(rng.float()), F32(rng.float())) * 1.22 - 0.11
  (point.map(shading.saturate) - 0.5) * world.size
}

// Whether any floor is shut in by these spots, so that it can't be reached from outside them.
fn has_hole(spots: [Spot]) -> Bool {
  (bounds, taken) = (outline.Bounds.around(spots), Set.of(spots))
  floor =
    Shape(List.filled_by(bounds.area(), k => bounds.spot(k)).filter(spot => not taken.has(spot)))
  shape.pieces(floor.spots.size, floor.links).count > 1
}

fn expect_each_line_to_show(seed: u64) {
  var rng = random.new(seed), world = World()
  world.resize(F32(0.6 + rng.float() * 1.2))
  for _ in 0..4 {
    drag(edit world, List.filled_by(3, _ => any_place(edit rng, world)))
  }

  for id, body in world.bodies {
    expect is_one_piece(body.outline.spots())
    for spot in cell_in(world, id).shape.spots {
      if body.outline.at(spot) > outline.edge { continue }
      expect figure.disc(figure.point_of(spot), 3).any(near => body.outline.at(near) > outline.edge)
    }
  }
}

test "a drag draws one cell along its path, which is then filled" {
  var world = World()
  drag(edit world, [vec2(-20, 10), vec2(20, 10)])
  expect world.cell_at(vec2(-24, 10)) == 1 and world.cell_at(vec2(24, 14)) == 1
  expect world.cell_at(vec2(0, 18)) is none and world.cell_at(vec2(0, -10)) is none
  run(edit world, 2s)
  expect cell_in(world, 1).stock.supplied == dose_for(patches_of(world, 1))
}

test "a line that starts inside a cell adds to it, and only the new part is filled" {
  var world = World()
  id = world.add(figure.disc(vec2(0, 0), 8), Pose { at: vec2(30, 20), angle: 2 })
  before = patches_of(world, id)
  drag(edit world, [vec2(30, 20), vec2(30, -10)])
  expect world.dish.cells.size == 1 and world.cell_at(vec2(30, -10)) == id
  run(edit world, 2s)
  added = patches_of(world, id) - before
  expect cell_in(world, id).stock.supplied.min_d == 1000 * added
}

test "a crack that's too narrow to see is closed" {
  // The two legs cover the rows up to 6, and from 8.
  var world = World()
  drag(edit world, [vec2(-30, 0), vec2(20, 0), vec2(20, 14), vec2(0, 14)])
  expect cell_in(world, 1).shape.spots.has(Spot { x: 5, y: 7 })
}

// ## Loops

test "a closed loop fills in, and an open one doesn't" {
  var closed = World(), open = World()
  drag(edit closed, corners + [vec2(-20, -12)])
  drag(edit open, corners)
  expect closed.cell_at(vec2(0, 0)) == 1 and open.cell_at(vec2(0, 0)) is none
}

test "a loop fills in even if the line runs on past its start, or goes round twice" {
  var world = World()
  turns: F32 = each(1.1, 1.5, 2)
  drag(edit world, List.filled_by(81, k => shading.direction(F32(k) / 80 * turns * 6.283) * 25))
  expect world.cell_at(vec2(0, 0)) == 1
}

test "one line on an open floor never leaves a hole, wherever it meets itself" (seed: u64) {
  set_time_limit(2m)
  var rng = random.new(seed), world = World()
  drag(edit world, List.filled_by(2 + rng.below(7), _ => any_place(edit rng, world) * 0.55))
  expect not has_hole(cell_in(world, 1).shape.spots)
}

test "a ring is drawn as two lines, and stays hollow" {
  var world = World()
  drag(edit world, corners)
  drag(edit world, [corners[3], corners[0]])
  expect has_hole(cell_in(world, 1).shape.spots) and world.cell_at(vec2(0, 0)) is none
}

test "the dish only holds so much" {
  var world = World()
  drag(edit world, corners.map(place => place * vec2(3.2, 2.1)) + [vec2(-64, -42)])
  drag(edit world, [vec2(0, 25)])
  expect world.is_full() and world.dish.cells.size == 1
  expect patches_of(world, 1) <= 7500
}

// ## Other cells, and the dish's sides

test "a line stops at another cell, and at the side of the dish" {
  var world = World()
  drag(edit world, [vec2(0, -40), vec2(0, 90)])
  drag(edit world, [vec2(-30, 0), vec2(30, 0)])
  expect cell_in(world, 1).shape.spots.all(spot => spot.y < 53)
  expect cell_in(world, 2).shape.spots.all(spot => spot.x < -7)
  expect world.cell_at(vec2(-12, 0)) == 2
}

test "a line that starts just beside a cell, or at the side of the dish, is still drawn" {
  var world = World()
  drag(edit world, [vec2(-50, 0)])
  before = copy cell_in(world, 1)
  drag(edit world, straight(each(vec2(-42, 0), vec2(0, -53)), vec2(30, 0)))
  expect world.cell_at(vec2(30, 0)) == 2 and cell_in(world, 1) == before
}

test "a line that ends on open floor draws there, wherever it starts" (seed: u64) {
  var rng = random.new(seed), world = World()
  drag(edit world, [vec2(-30, -25), vec2(-30, 25)])

  // It doesn't start behind that rod, which would stop it.
  start = any_place(edit rng, world).max(vec2(-30, -55))
  drag(edit world, straight(start, vec2(40, 0)))
  expect world.cell_at(vec2(40, 0)) is not none
}

test "a line along the side of the dish leaves no cell that can't be seen or rinsed" {
  var world = World(), hand = Hand()
  world.resize(1.5)
  hand.press(edit world, vec2(-60, 20))
  for place in [vec2(-60, 35)] + List.filled_by(60, k => vec2(F32(2 * k - 60), 55)) {
    move_on(edit world, edit hand, place)
  }

  hand.release(edit world)
  run_steps(edit world, 4000)
  expect world.dish.cells.size > 1
  for y in -55..=55 by 2 {
    for x in -82..=82 by 2 { drag(edit world, [vec2(F32(x), F32(y))], tool: :rinse) }
  }

  expect world.dish.cells.keys() == [] and world.dish.flasks == dish.whole_stock
}

test "however a line is hemmed in, what it draws shows as one cell" (seed: u64) {
  set_time_limit(2m)
  expect_each_line_to_show(seed)
}

test "a line doesn't slip past a neighbor's tip on a neck that can't be seen" {
  expect_each_line_to_show(18_276_007_734_260_027_386)
}
