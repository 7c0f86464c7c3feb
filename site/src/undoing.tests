// Rinses that are undone.
import shading { vec2 }
import ./body { Pose }
import ./dish
import ./figure
import ./lab { Order, Settings, empty_lab }
import ./lab_helpers {
  draw_rod, expect_in_order, lab_of_rods, lineage_of, order, paused, play, play_steps, point_of,
  point_on, press_at, rinse_cell, rinsing,
}
import ./record
import ./samples { box }
import ./specimens { Slide }
import ./stock { Amounts }
import ./world { Refusal, World }
import ./world_helpers {
  cell_in, drag, lies_apart, numbers_in, patches_in, run, run_steps, wall_age, with_drawn_rod,
  with_slide,
}

fn expect_refused(edit world: World, refusal: Refusal) {
  before = copy world
  var reason: Refusal? = none
  _ = world.undo_rinse() catch why { reason = why }
  expect reason == refusal and world == before
}

type Slip = dab(u8) | rinse(u8) | undo | wait

// ## It comes back as it was

test "a rod comes back where it lay, and divides at the age that it would have" {
  var world = with_drawn_rod()
  run(edit world, 10s)
  before = copy world
  expect world.undo_rinse() is none and world == before
  world.rinse(1)
  run(edit world, 30s)
  expect world.dish.flasks == dish.whole_stock

  expect world.undo_rinse() == 1
  expect world.dish.cells == before.dish.cells and world.bodies == before.bodies
  expect cell_in(world, 1).stock.supplied == Amounts { min_d: 457_000, min_e: 365_600 }
  expect world.dish.flasks == Amounts { min_d: 11_543_000, min_e: 9_634_400 }
  expect world.undo_rinse() is none
  run(edit world, 11s)
  expect record.csv_of(world.dish.record).lines()[1..] == ["50,1,1,20,457,2,222,3,235,48"]
}

test "a wall that was closing waits, and then goes on at the same cut" {
  var world = with_drawn_rod()
  while wall_age(world, 1) < 500 { world.step() }
  wall = copy cell_in(world, 1).wall
  world.rinse(1)
  run(edit world, 10s)
  expect world.dish.record == []
  expect world.undo_rinse() == 1 and cell_in(world, 1).wall == wall
  run(edit world, 6s)
  expect world.dish.record.map(row => (row.first_patches, row.second_patches)) == [(222, 235)]
}

test "a cell that's drawn meanwhile is left alone, and no number is used twice" {
  var world = with_drawn_rod()
  world.rinse(1)
  drag(edit world, [vec2(50, 35)])
  run(edit world, 5s)
  other = copy cell_in(world, 2)
  expect world.undo_rinse() == 1 and cell_in(world, 2) == other
  drag(edit world, [vec2(-50, -35)])
  expect numbers_in(world) == [1, 2, 3]
}

test "a cell that's rinsed as it's being filled gets the rest, and gets it once" {
  var world = with_drawn_rod()
  run_steps(edit world, each(0, 20))
  world.rinse(1)
  run(edit world, each(0s, 2s))
  expect world.undo_rinse() == 1 and world.will_fill(1, :min_d)
  run(edit world, 2s)
  expect cell_in(world, 1).stock.supplied == Amounts { min_d: 457_000, min_e: 365_600 }
}

test "a cell that's rinsed in the middle of its line is filled when it comes back" {
  var lab = empty_lab()
  order(edit lab, [:press(point_of(lab, vec2(-12, 0))), :move(point_of(lab, vec2(12, 0)))])
  lab.step(Settings {})
  lab.step(rinsing)
  expect lab.world.dish.cells.is_empty()
  order(edit lab, [:release, :undo_rinse])
  play(edit lab, 2s)
  expect lab.world.dish.cells.get(1)?.stock.supplied == Amounts { min_d: 457_000, min_e: 365_600 }
}

test "a growing cell comes back while it's paused, and then grows on with no new rest" {
  var lab = empty_lab()
  order(edit lab, [:set_growth(true), :press(vec2(0.5, 0.5)), :release])
  play(edit lab, 6s)
  (cells, patches) = (copy lab.world.dish.cells, patches_in(lab.world))
  rinse_cell(edit lab, 1)
  lab.step(paused)
  expect lab.world.dish.cells.is_empty()
  lab.obey(:undo_rinse, paused)
  lab.step(paused)
  expect lab.world.dish.cells == cells and 145 < patches < 400
  play(edit lab, 1s)
  expect patches_in(lab.world) == patches + 20
  play(edit lab, 15s)
  expect patches_in(lab.world) == 420
}

// ## Which cell comes back

test "only the last cell to be rinsed comes back, and only once" {
  var lab = empty_lab()
  draw_rod(edit lab, 0)
  play(edit lab, 25s)
  for point in [point_on(lab, 2), point_on(lab, 3), point_of(lab, vec2(0, 40))] {
    press_at(edit lab, point, :rinse)
  }

  order(edit lab, [:undo_rinse])
  expect lab.world.dish.cells.keys() == [3] and lab.chosen == 3 and lab.world.dish.record.size == 1
  expect lineage_of(lab, 3) == "235 patches, generation 2, from cell 1"
  before = copy lab.world
  order(edit lab, [:undo_rinse])
  expect lab.world == before
}

test "a new dish has no rinse to undo, and a kept one has its own, unless it has no cells" {
  var lab = empty_lab()
  draw_rod(edit lab, 0)
  play(edit lab, 25s)
  rinse_cell(edit lab, 2)
  order(edit lab, [:show(:rods), :undo_rinse])
  expect lab.world.dish.rinsed is none and lab.world.dish.cells.size == 6
  expect lab.tour.slide == :rods

  // Each of the two dishes has now lost its own cell 2.
  rinse_cell(edit lab, 2)
  for lineage in [
    "222 patches, generation 2, from cell 1",
    "423 patches, generation 1, with no mother",
  ] {
    order(edit lab, [:go_back, :undo_rinse])
    expect lineage_of(lab, 2) == lineage
  }

  order(edit lab, [:clear])
  draw_rod(edit lab, 0)
  rinse_cell(edit lab, 1)
  order(edit lab, [:clear, :undo_rinse])
  expect lab.world.dish.cells.is_empty() and lab.kept?.world.dish.cells.size == 6
}

// There are three places, which are too far apart for a cell at one to be in the way at another.
test "whatever is done, an undo brings back just the last cell to be rinsed" (slips: [Slip; 16]) {
  set_time_limit(2m)
  var lab = empty_lab()
  var away: (Int, World)? = none
  for slip in slips {
    before = copy lab.world
    match slip {
      :dab(k) => order(edit lab, [:press(point_of(lab, vec2(F32(k % 3) * 50 - 50, 0))), :release])
      :rinse(k) => {
        press_at(edit lab, point_of(lab, vec2(F32(k % 3) * 50 - 50, 0)), :rinse)
        gone = before.bodies.keys().first_where(id => not lab.world.bodies.has(id))
        if gone is some(id) { away = (id, before) }
      }
      :undo => {
        var (cells, bodies) = (copy before.dish.cells, copy before.bodies)
        if away.take() is some((id, then)) {
          cells[id] = then.dish.cells.get(id) else panic("it was there")
          bodies[id] = then.bodies.get(id) else panic("it was there")
        }

        order(edit lab, [:undo_rinse])
        expect lab.world.dish.cells == cells and lab.world.bodies == bodies
      }
      :wait => play_steps(edit lab, 5)
    }

    expect lab.world.dish.rinsed?.id == away.map(((id, _)) => id)
  }

  expect_in_order(lab)
}

// ## The notebook and the tool

test "the notebook opens at the cell that comes back, though the tool rests on another" {
  var lab = lab_of_rods(2)
  rinse_cell(edit lab, 1)
  order(edit lab, [:move(point_on(lab, 2)), :undo_rinse])
  play(edit lab, 1s)
  expect lab.chosen == 1
  order(edit lab, [:move(point_on(lab, 2))])
  expect lab.chosen == 2
}

test "a Rinse that's still held down doesn't take the cell again, until it's pressed again" {
  var lab = lab_of_rods(1)
  point = point_on(lab, 1)
  for one in [Order.press(point), :undo_rinse, :move(point)] {
    lab.obey(one, rinsing)
    lab.step(rinsing)
  }

  expect lab.world.dish.cells.has(1)
  press_at(edit lab, point, :rinse)
  expect lab.world.dish.rinsed?.id == 1
}

// ## When it's refused

test "a cell comes back if the flasks have just enough for it, and not if one is a molecule short" {
  (less_d, less_e) = (each(0, 1), each(0, 1))
  left = Amounts { min_d: 457_000 - less_d, min_e: 365_600 - less_e }
  var world = with_drawn_rod()
  run(edit world, 2s)
  world.rinse(1)
  dose = Amounts { min_d: 12_000_000 - left.min_d, min_e: 10_000_000 - left.min_e }
  world.fill(world.add(box(10, 10), Pose { at: vec2(40, 30) }), 99, dose)
  world.step()
  expect world.dish.flasks == left
  match (less_d, less_e) {
    (0, 0) => expect world.undo_rinse() == 1 and world.dish.flasks == Amounts {}
    (1, 0) => expect_refused(edit world, :short_of([:min_d]))
    (0, 1) => expect_refused(edit world, :short_of([:min_e]))
    else => expect_refused(edit world, :short_of([:min_d, :min_e]))
  }
}

test "a cell comes back if that makes just 7,500 patches, and not if it makes one more" {
  var world = World()
  total = each(7500, 7501)
  world.rinse(world.add(box(10, 10), Pose { at: vec2(55, 0) }))
  _ = world.add(box(90, 90)[..total - 100], Pose { at: vec2(-65, -45) })
  if total == 7500 {
    expect world.undo_rinse() == 1
  } else {
    expect_refused(edit world, :dish_full)
  }
}

test "a cell that's in the way is nudged aside, and the rod still comes back where it lay" {
  (from, to) =
    each((vec2(-12, 0), vec2(12, 0)), (vec2(0, 0), vec2(0, 0)), (vec2(0, 0), vec2(0, 24)))

  var world = with_drawn_rod()
  body = copy world.bodies.get(1)
  world.rinse(1)
  drag(edit world, [from, to])
  expect world.undo_rinse() == 1 and world.bodies.get(1) == body and not lies_apart(world, 1)
  run(edit world, 3s)
  expect lies_apart(world, 1) and lies_apart(world, 2)
}

test "a cell doesn't come back across another, inside one, or round one" {
  (rod, disc) = (figure.stroke([vec2(-30, 0), vec2(30, 0)], 6.8), figure.disc(vec2(0, 0), 30))
  dab = figure.disc(vec2(5, 0), 6.8)
  (rinsed, other) = each((rod, rod), (dab, disc), (disc, dab))
  var world = World()
  world.rinse(world.add(rinsed, Pose {}))
  _ = world.add(other, Pose { angle: 1.4 })
  expect_refused(edit world, :place_taken)
}

test "any cell of any slide comes straight back, even a sister who has only just parted" {
  set_time_limit(4m)
  var world = with_slide(each(Slide.all))
  while world.dish.record.is_empty() and world.steps < 1500 { world.step() }
  before = copy world
  for id in before.bodies.keys() {
    world.rinse(id)
    expect world.undo_rinse() == id
  }

  expect world.dish == before.dish and world.bodies == before.bodies
}

test "a colony makes way for a cell whose gap it has closed, until it has filled the dish" {
  set_time_limit(10m)
  var world = with_slide(:colony)
  run(edit world, 135s)
  id = world.bodies.keys()[0]
  world.rinse(id)
  run(edit world, 10s)
  var left_away = copy world
  expect world.undo_rinse() == id and not lies_apart(world, id)
  run(edit world, 2s)
  expect world.bodies.keys().all(other => lies_apart(world, other))

  run(edit left_away, 30s)
  expect_refused(edit left_away, :dish_full)
}
