// Lines that are held while their cell divides, in a world with no page.
import shading { vec2 }
import ./hand { Hand }
import ./world { World }
import ./world_helpers {
  expect_one_dose_each, keep_holding, patches_in, run, steps_in, with_drawn_rod,
}

fn rod_whose_wall_is_closing() -> World {
  var world = with_drawn_rod()
  run(edit world, 19s)
  world
}

test "a line that goes on where its cell's sister was is filled in full" {
  var world = rod_whose_wall_is_closing(), hand = Hand()
  hand.press(edit world, vec2(-8, 0))
  keep_holding(edit world, edit hand, steps_in(each(5s, 3s, 12s)))
  hand.move_to(edit world, vec2(8, 0))
  hand.release(edit world)
  run(edit world, 3s)
  expect world.dish.cells.size == 2 and patches_in(world) > 457
  expect_one_dose_each(world)
}

test "wherever a line goes as its cell divides, each patch gets just one dose" (
  start: i8,
  hold: u8,
  path: [(i8, i8, u8); 3],
) {
  set_time_limit(4m)
  var world = rod_whose_wall_is_closing(), hand = Hand()
  hand.press(edit world, vec2(F32(start) / 8, 0))
  keep_holding(edit world, edit hand, 90 + Int(hold))
  for (x, y, steps) in path {
    hand.move_to(edit world, vec2(F32(x) / 5, F32(y) / 10))
    keep_holding(edit world, edit hand, Int(steps) / 4)
  }

  hand.release(edit world)
  while world.bodies.any((id, _) => world.will_fill(id, :min_d)) { world.step() }
  expect_one_dose_each(world)
}
