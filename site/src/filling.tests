// With filling on, each patch that a line adds gets the usual dose, just once.
import shading { vec2 }
import ./hand { Hand }
import ./lab { Settings, empty_lab }
import ./lab_helpers { play }
import ./notes
import ./world { World }
import ./world_helpers {
  begin_drag, cell_in, dose_for, drag, expect_one_dose_each, keep_holding, move_on, numbers_in,
  patches_in, patches_of, run, run_steps, steps_in, wall_age, with_drawn_rod, with_placed_rod,
}

fn rod_whose_wall_is_closing() -> World {
  var world = with_drawn_rod()
  run(edit world, 19s)
  world
}

type Ending = released | broken_off | rinsed

test "filling gives every patch one dose, and then stops" {
  var world = with_placed_rod()
  run_steps(edit world, 200)
  expect cell_in(world, 1).stock.supplied == dose_for(patches_of(world, 1))
  expect world.ripples.is_empty()
}

test "what's drawn is filled only if the switch is on" {
  settings = Settings { fills: each(false, true) }
  var lab = empty_lab()
  lab.obey(:press(vec2(0.5, 0.5)), settings)
  lab.obey(:release, settings)
  play(edit lab, 1s)
  expect lab.world.dish.cells.get(1)?.stock.has_both_proteins() == settings.fills
}

test "the notebook's advice on a line that's being drawn follows the fill switch" {
  var lab = empty_lab()
  lab.obey(:press(vec2(0.5, 0.5)), Settings {})
  for (fills, start) in [(true, "It's about to be filled"), (false, "It needs")] {
    lab.step(Settings { fills })
    page = notes.notes_on(lab.world, lab.hand, lab.chosen).chosen else panic("it has no notes")
    expect page.status.sentence().starts_with(start)
  }
}

test "a cell that's added to while it's being filled gets no patch dosed twice" {
  var world = World()
  drag(edit world, [vec2(-20, 0), vec2(20, 0)])
  var hand = begin_drag(edit world, [vec2(0, 0), vec2(0, 30)])
  run_steps(edit world, 200)
  hand.release(edit world)
  run_steps(edit world, 200)
  expect cell_in(world, 1).stock.supplied.min_d == 1000 * patches_of(world, 1)
}

// ## A line whose cell divides

test "a line goes on when its cell divides under the brush" {
  var world = with_drawn_rod(), hand = Hand()
  while wall_age(world, 1) < 1000 { world.step() }
  hand.press(edit world, vec2(12, 0))
  while world.last_division is none { move_on(edit world, edit hand, vec2(12, 0)) }
  move_on(edit world, edit hand, vec2(12, 30))
  hand.release(edit world)
  expect world.cell_at(vec2(12, 30)) == 3
}

test "wherever the brush rests while its cell divides, the line goes on, and is filled just once" {
  set_time_limit(2m)
  var world = with_drawn_rod(), hand = Hand()
  run(edit world, 2s)

  // It adds a little at one end or both. Much more, still unfilled, and there's no clear low.
  (tip, rest) = (vec2(each(-14, 14), 0), vec2(each(-14, -9, 9, 14), 0))
  hand.press(edit world, vec2(0, 0))
  move_on(edit world, edit hand, tip)

  // The brush keeps to its place on the cell, which would otherwise drift and be added to.
  var place = rest
  while world.bodies.get(1)?.pose is some(pose) and world.steps < 9000 {
    place = pose.to_dish(rest)
    move_on(edit world, edit hand, place)
  }

  // It leaves sideways, since the other daughter would stop it, as any cell does.
  end = place + vec2(0, 35)
  move_on(edit world, edit hand, end)
  hand.release(edit world)
  expect world.dish.cells.size == 2 and world.cell_at(end) is not none
  run(edit world, 2s)
  cells = world.dish.cells.values()
  expect cells.sum(one => one.stock.supplied.min_d) == 1000 * cells.sum(one => one.shape.spots.size)
}

test "a line that goes on where its cell's sister was is filled in full" {
  var world = rod_whose_wall_is_closing(), hand = Hand()
  hand.press(edit world, vec2(-8, 0))
  keep_holding(edit world, edit hand, steps_in(each(5s, 3s, 12s)))
  hand.move_to(edit world, vec2(8, 0))
  hand.release(edit world)
  run(edit world, 3s)
  expect world.dish.cells.size == 2 and patches_in(world) > 457
  expect_one_dose_each(world)
}

test "wherever a line goes as its cell divides, each patch gets just one dose" (
  start: i8,
  hold: u8,
  path: [(i8, i8, u8); 3],
) {
  set_time_limit(4m)
  var world = rod_whose_wall_is_closing(), hand = Hand()
  hand.press(edit world, vec2(F32(start) / 8, 0))
  keep_holding(edit world, edit hand, 90 + Int(hold))
  for (x, y, steps) in path {
    hand.move_to(edit world, vec2(F32(x) / 5, F32(y) / 10))
    keep_holding(edit world, edit hand, Int(steps) / 4)
  }

  hand.release(edit world)
  while world.bodies.any((id, _) => world.will_fill(id, :min_d)) { world.step() }
  expect_one_dose_each(world)
}

test "however a press ends in the very step that its cell divides, each patch gets one dose" {
  set_time_limit(2m)
  var world = with_drawn_rod()
  run(edit world, 2s)

  // It adds a little at both ends, and rests off the picture, where it adds no more.
  var hand = begin_drag(edit world, [vec2(0, 0), vec2(-14, 0), vec2(14, 0)])
  hand.leave()
  while world.dish.record.is_empty() and world.steps < 9000 {
    keep_holding(edit world, edit hand, 1)
  }

  expect hand.drawn_on() == 1 and numbers_in(world) == [2, 3] and patches_in(world) > 457
  match each(Ending.all) {
    :released => hand.release(edit world)
    :broken_off => hand.break_off(edit world)
    :rinsed => {
      hand.tool = :rinse
      hand.move_to(edit world, world.bodies.get(each(2, 3))?.pose.at else panic("it's gone"))
      hand.release(edit world)
      expect world.undo_rinse() is not none
    }
  }

  run(edit world, 1s)
  expect_one_dose_each(world)
}
