// Rinses that are undone, in a world with no page.
import shading { vec2 }
import ./body { Pose }
import ./dish
import ./figure
import ./record
import ./samples { box }
import ./specimens { Slide }
import ./stock { Amounts }
import ./world { Refusal, World }
import ./world_helpers {
  cell_in, drag, lies_apart, numbers_in, run, run_steps, wall_age, with_drawn_rod,
}

fn expect_refused(edit world: World, refusal: Refusal) {
  before = copy world
  var reason: Refusal? = none
  _ = world.undo_rinse() catch why { reason = why }
  expect reason == refusal and world == before
}

test "a rod comes back where it lay, and divides at the age that it would have" {
  var world = with_drawn_rod()
  run(edit world, 10s)
  before = copy world
  expect world.undo_rinse() is none and world == before
  world.rinse(1)
  run(edit world, 30s)
  expect world.dish.flasks == dish.whole_stock

  expect world.undo_rinse() == 1
  expect world.dish.cells == before.dish.cells and world.bodies == before.bodies
  expect cell_in(world, 1).stock.supplied == Amounts { min_d: 457_000, min_e: 365_600 }
  expect world.dish.flasks == Amounts { min_d: 11_543_000, min_e: 9_634_400 }
  expect world.undo_rinse() is none
  run(edit world, 11s)
  expect record.csv_of(world.dish.record).lines()[1..] == ["50,1,1,20,457,2,222,3,235,48"]
}

test "a wall that was closing waits, and then goes on at the same cut" {
  var world = with_drawn_rod()
  while wall_age(world, 1) < 500 { world.step() }
  wall = copy cell_in(world, 1).wall
  world.rinse(1)
  run(edit world, 10s)
  expect world.dish.record == []
  expect world.undo_rinse() == 1 and cell_in(world, 1).wall == wall
  run(edit world, 6s)
  expect world.dish.record.map(row => (row.first_patches, row.second_patches)) == [(222, 235)]
}

test "a cell that's drawn meanwhile is left alone, and no number is used twice" {
  var world = with_drawn_rod()
  world.rinse(1)
  drag(edit world, [vec2(50, 35)])
  run(edit world, 5s)
  other = copy cell_in(world, 2)
  expect world.undo_rinse() == 1 and cell_in(world, 2) == other
  drag(edit world, [vec2(-50, -35)])
  expect numbers_in(world) == [1, 2, 3]
}

test "a cell that's rinsed as it's being filled gets the rest, and gets it once" {
  var world = with_drawn_rod()
  run_steps(edit world, each(0, 20))
  world.rinse(1)
  run(edit world, each(0s, 2s))
  expect world.undo_rinse() == 1 and world.will_fill(1, :min_d)
  run(edit world, 2s)
  expect cell_in(world, 1).stock.supplied == Amounts { min_d: 457_000, min_e: 365_600 }
}

test "a cell comes back if the flasks have just enough for it, and not if one is a molecule short" {
  (less_d, less_e) = (each(0, 1), each(0, 1))
  left = Amounts { min_d: 457_000 - less_d, min_e: 365_600 - less_e }
  var world = with_drawn_rod()
  run(edit world, 2s)
  world.rinse(1)
  dose = Amounts { min_d: 12_000_000 - left.min_d, min_e: 10_000_000 - left.min_e }
  world.fill(world.add(box(10, 10), Pose { at: vec2(40, 30) }), 99, dose)
  world.step()
  expect world.dish.flasks == left
  match (less_d, less_e) {
    (0, 0) => expect world.undo_rinse() == 1 and world.dish.flasks == Amounts {}
    (1, 0) => expect_refused(edit world, :short_of([:min_d]))
    (0, 1) => expect_refused(edit world, :short_of([:min_e]))
    else => expect_refused(edit world, :short_of([:min_d, :min_e]))
  }
}

test "a cell comes back if that makes just 7,500 patches, and not if it makes one more" {
  var world = World()
  total = each(7500, 7501)
  world.rinse(world.add(box(10, 10), Pose { at: vec2(55, 0) }))
  _ = world.add(box(90, 90)[..total - 100], Pose { at: vec2(-65, -45) })
  if total == 7500 {
    expect world.undo_rinse() == 1
  } else {
    expect_refused(edit world, :dish_full)
  }
}

test "a cell that's in the way is nudged aside, and the rod still comes back where it lay" {
  (from, to) =
    each((vec2(-12, 0), vec2(12, 0)), (vec2(0, 0), vec2(0, 0)), (vec2(0, 0), vec2(0, 24)))

  var world = with_drawn_rod()
  body = copy world.bodies.get(1)
  world.rinse(1)
  drag(edit world, [from, to])
  expect world.undo_rinse() == 1 and world.bodies.get(1) == body and not lies_apart(world, 1)
  run(edit world, 3s)
  expect lies_apart(world, 1) and lies_apart(world, 2)
}

test "a cell doesn't come back across another, inside one, or round one" {
  (rod, disc) = (figure.stroke([vec2(-30, 0), vec2(30, 0)], 6.8), figure.disc(vec2(0, 0), 30))
  dab = figure.disc(vec2(5, 0), 6.8)
  (rinsed, other) = each((rod, rod), (dab, disc), (disc, dab))
  var world = World()
  world.rinse(world.add(rinsed, Pose {}))
  _ = world.add(other, Pose { angle: 1.4 })
  expect_refused(edit world, :place_taken)
}

test "any cell of any slide comes straight back, even a sister who has only just parted" {
  set_time_limit(4m)
  var world = World()
  specimens.lay_out(edit world, each(Slide.all))
  while world.dish.record.is_empty() and world.steps < 1500 { world.step() }
  before = copy world
  for id in before.bodies.keys() {
    world.rinse(id)
    expect world.undo_rinse() == id
  }

  expect world.dish == before.dish and world.bodies == before.bodies
}

test "a colony makes way for a cell whose gap it has closed, until it has filled the dish" {
  set_time_limit(10m)
  var world = World()
  specimens.lay_out(edit world, :colony)
  run(edit world, 135s)
  id = world.bodies.keys()[0]
  world.rinse(id)
  run(edit world, 10s)
  var left_away = copy world
  expect world.undo_rinse() == id and not lies_apart(world, id)
  run(edit world, 2s)
  expect world.bodies.keys().all(other => lies_apart(world, other))

  run(edit left_away, 30s)
  expect_refused(edit left_away, :dish_full)
}
