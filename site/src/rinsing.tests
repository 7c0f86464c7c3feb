// What a press of Rinse takes, and what goes back to the flasks.
import shading { vec2 }
import ./body { Pose }
import ./dish
import ./figure
import ./hand { Tool }
import ./lab { Lab, Settings, empty_lab, lab_with }
import ./lab_helpers {
  draw_rod, order, play, play_steps, point_of, point_on, rinse_cell, try_to_undo,
}
import ./world { World }
import ./world_helpers { cell_in, dose_for, drag, numbers_in, patches_of, run, run_steps }

const rinsing_paused = Settings { tool: :rinse, speed: :paused }

fn rods_after_five_seconds() -> Lab {
  var lab = empty_lab()
  order(edit lab, [:show(:rods)])
  play(edit lab, 5s)
  lab
}

type Meanwhile = move(i8, i8) | leave | pick(Tool) | undo | wait

test "rinsing a cell, even as it's being filled, returns all of its protein" {
  var world = World()
  drag(edit world, [vec2(-20, 0), vec2(20, 0)])
  run_steps(edit world, 10)
  drag(edit world, [vec2(0, 30), vec2(0, 0)], tool: :rinse)
  run_steps(edit world, 10)
  expect world.bodies.is_empty() and world.dish.flasks == dish.whole_stock
}

test "rinsing one cell leaves another, which goes on being filled" {
  var world = World()
  drag(edit world, [vec2(-20, -20), vec2(20, -20)])
  drag(edit world, [vec2(-20, 20), vec2(20, 20)])
  run_steps(edit world, 10)
  drag(edit world, [vec2(0, -20)], tool: :rinse)
  run(edit world, 2s)
  expect world.dish.cells.keys() == [2]
  expect cell_in(world, 2).stock.supplied == dose_for(patches_of(world, 2))
}

test "a drag of Rinse takes only the first cell that it touches, however quick it is" {
  var lab = rods_after_five_seconds()
  (start, steps) = (point_of(lab, vec2(-70, -34)), each(1, 0))

  // The quickest drag passes over cell 1 between two of the pointer's reports.
  path = [1, 2, 3].map(id => point_on(lab, id))[each(0, 1)..].list()
  lab.obey(:press(start), rinsing_paused)
  expect lab.world.dish.rinsed is none
  for point in path {
    lab.obey(:move(point), rinsing_paused)
    play_steps(edit lab, steps, settings: rinsing_paused)
  }

  lab.obey(:release, rinsing_paused)
  expect numbers_in(lab.world) == [2, 3, 4, 5, 6]
  order(edit lab, [:undo_rinse])
  expect numbers_in(lab.world) == [1, 2, 3, 4, 5, 6]
}

test "two clicks of Rinse take two cells, and the second comes back" {
  var lab = rods_after_five_seconds()
  for id in [2, 3] { rinse_cell(edit lab, id) }
  expect numbers_in(lab.world) == [1, 4, 5, 6]
  order(edit lab, [:undo_rinse])
  expect numbers_in(lab.world) == [1, 3, 4, 5, 6]
}

test "Rinse that's held where two cells overlap takes one, which comes back" {
  var lab = empty_lab()
  draw_rod(edit lab, 0)
  play(edit lab, 3s)
  rinse_cell(edit lab, 1)
  order(edit lab, [:press(point_of(lab, vec2(-4, 4))), :move(point_of(lab, vec2(20, 4))), :release])
  play(edit lab, 3s)
  order(edit lab, [:undo_rinse])
  expect lab.world.bodies.count((_, body) => body.cover_at(vec2(4, 2)) > 0.5) == 2

  lab.obey(:press(point_of(lab, vec2(4, 2))), rinsing_paused)
  play(edit lab, 1s, settings: rinsing_paused)
  lab.obey(:release, rinsing_paused)
  expect numbers_in(lab.world).size == 1
  order(edit lab, [:undo_rinse])
  expect numbers_in(lab.world) == [1, 2]
}

// The cells lie anywhere near the middle, so some overlap.
test "whatever happens while Rinse is held, the press takes one cell at most" (
  places: [(i8, i8); 4],
  start: (i8, i8),
  events: [Meanwhile; 8],
) {
  set_time_limit(2m)
  var world = World()
  for (x, y) in places {
    _ = world.add(figure.disc(vec2(0, 0), 6.8), Pose { at: vec2(F32(x), F32(y)) / 8 })
  }

  var lab = lab_with(world), settings = rinsing_paused
  lab.obey(:press(point_of(lab, vec2(F32(start.0) / 6, F32(start.1) / 6))), settings)
  var taken = 4 - lab.world.dish.cells.size
  for event in events {
    before = numbers_in(lab.world)
    match event {
      :move(x, y) => lab.obey(:move(point_of(lab, vec2(F32(x) / 6, F32(y) / 6))), settings)
      :leave => lab.obey(:leave, settings)
      :pick(tool) => settings.tool = tool
      :undo => try_to_undo(edit lab, settings)
      :wait => lab.step(settings)
    }

    taken += before.count(id => not lab.world.dish.cells.has(id))
  }

  expect taken <= 1
}
