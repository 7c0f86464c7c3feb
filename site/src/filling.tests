// Lines that are held while their cell divides, in a world with no page.
import shading { vec2 }
import ./hand { Hand }
import ./stock { Amounts }
import ./world { World }

fn run(edit world: World, edit hand: Hand, steps: Int) {
  for _ in 0..steps {
    hand.work(edit world)
    world.step(drawn_on: hand.drawn_on())
  }
}

fn rod_whose_wall_is_closing() -> World {
  var world = World(), hand = Hand()
  hand.press(edit world, vec2(-12, 0))
  hand.move_to(edit world, vec2(12, 0))
  hand.release(edit world)
  run(edit world, edit hand, 19 * 60)
  world
}

fn patches_in(world: World) -> Int { world.dish.cells.values().sum(cell => cell.shape.spots.size) }

fn expect_one_dose_each(world: World) {
  expect world.dish.flasks == Amounts {
    min_d: 12_000_000 - 1000 * patches_in(world),
    min_e: 10_000_000 - 800 * patches_in(world),
  }
}

test "a line that goes on where its cell's sister was is filled in full" {
  var world = rod_whose_wall_is_closing(), hand = Hand()
  hand.press(edit world, vec2(-8, 0))
  run(edit world, edit hand, each(5, 3, 12) * 60)
  hand.move_to(edit world, vec2(8, 0))
  hand.release(edit world)
  run(edit world, edit hand, 3 * 60)
  expect world.dish.cells.size == 2 and patches_in(world) > 457
  expect_one_dose_each(world)
}

test "wherever a line goes as its cell divides, each patch gets just one dose" (
  start: i8,
  hold: u8,
  path: [(i8, i8, u8); 3],
) {
  set_time_limit(4m)
  var world = rod_whose_wall_is_closing(), hand = Hand()
  hand.press(edit world, vec2(F32(start) / 8, 0))
  run(edit world, edit hand, 90 + Int(hold))
  for (x, y, steps) in path {
    hand.move_to(edit world, vec2(F32(x) / 5, F32(y) / 10))
    run(edit world, edit hand, Int(steps) / 4)
  }

  hand.release(edit world)
  while world.bodies.any((id, _) => world.will_fill(id, :min_d)) { world.step() }
  expect_one_dose_each(world)
}
