// Cells that grow, and the switch that lets them.
import shading { vec2 }
import ./body { Pose }
import ./dish { usual_dose }
import ./figure
import ./hand { Hand }
import ./lab { Lab, Settings, empty_lab, lab_with, rinse_unseen }
import ./lab_helpers { expect_in_order, order, paused, play, play_steps, point_of }
import ./notes
import ./samples { box, is_one_piece }
import ./specimens { Slide }
import ./stock { Amounts }
import ./world { World }
import ./world_helpers {
  cell_in, drag, expect_apart, expect_one_dose_each, flasks_after, patches_in, patches_of,
  place_cell, rod_path, run, run_steps, run_until_divided,
}

fn words_on(world: World, id: Int) -> Text {
  notes.notes_on(world, Hand(), id).chosen?.sentence() else panic("it has no notes")
}

// Drags for 48 patches, in a number of moves. Which end the rod sheds, and how much, turns on the
// order in which its patches were drawn.
fn draw_long_rod(edit lab: Lab, moves: Int) {
  order(edit lab, [:press(point_of(lab, vec2(-24, 0)))])
  for k in 1..=moves {
    order(edit lab, [:move(point_of(lab, vec2(-24 + 48 * F32(k) / F32(moves), 0)))])
    lab.step(Settings {})
  }

  order(edit lab, [:release, :leave])
}

type Upset = born | drawn_on | filled | poured_into

// ## The switch

test "growth is on in Colony alone, and an empty dish leaves the switch as it is" {
  (slide, was_on) = (each(Slide.all), each(false, true))
  var lab = empty_lab()
  order(edit lab, [:set_growth(was_on), :clear])
  expect lab.world.cells_grow == was_on
  order(edit lab, [:show(slide)])
  expect lab.world.cells_grow == (slide.label == "Colony")
}

test "the tour switches growth on for Colony, and off again after it" {
  var lab = lab_with(World(), slide: :coil)
  play(edit lab, 52s)
  expect lab.tour.slide == :colony and lab.world.cells_grow
  rinse_unseen(edit lab, 1)
  play(edit lab, 52s)
  expect lab.tour.slide == :sampler and not lab.world.cells_grow
}

test "Colony has four cells within 90 seconds, and is the student's once growth is switched off" {
  set_time_limit(2m)
  var lab = empty_lab()
  order(edit lab, [:show(:colony)])
  expect lab.world.dish.cells.size == 1
  play(edit lab, 90s)
  expect lab.world.dish.cells.size >= 4 and lab.tour.slide == :colony
  order(edit lab, [:set_growth(false)])
  before = patches_in(lab.world)
  play(edit lab, 80s)
  expect lab.tour.slide is none and patches_in(lab.world) == before
  colony = copy lab.world
  order(edit lab, [:show(:spiral), :go_back])
  expect lab.world == colony
}

// ## When a cell grows

test "a cell rests for three seconds after it's born, drawn on, filled or poured into" {
  var world = World(cells_grow: true)
  drag(edit world, rod_path())
  run_until_divided(edit world, 1, 30s)
  upset = each(Upset.all)
  if upset != :born { run(edit world, 4s) }
  middle = world.bodies.get(2)?.pose.at else panic("it's gone")
  match upset {
    :born => {}
    :drawn_on => drag(edit world, [middle, middle + vec2(0, 3)], fills: false)
    :poured_into => drag(edit world, [middle], tool: :pour_min_e)
    :filled => {
      world.fill(2, patches_of(world, 2) - 1, usual_dose)
      world.step()
    }
  }

  before = patches_of(world, 2)
  run_steps(edit world, 178)
  expect patches_of(world, 2) == before and words_on(world, 2) == "Resting, before it grows."
  run_steps(edit world, 4)
  expect patches_of(world, 2) == before + 1
}

test "a cell doesn't grow without both proteins, nor while its wall is closing" {
  var world = World()
  world.fill(world.add(figure.disc(vec2(0, -30), 7), Pose {}), 0, Amounts { min_d: 1000 })
  drag(edit world, rod_path(length: 20))
  while cell_in(world, 2).wall is none and world.steps < 2400 { world.step() }
  before = patches_in(world)
  world.set_growth(true)
  run_until_divided(edit world, 1, 8s)
  expect world.dish.record[0].patches == 405 and patches_in(world) == before
}

test "nothing grows while it's paused" {
  var lab = empty_lab()
  order(edit lab, [:set_growth(true), :press(vec2(0.5, 0.5)), :release])
  play(edit lab, 5s)
  before = patches_in(lab.world)
  play(edit lab, 2s, settings: paused)
  expect before > 145 and patches_in(lab.world) == before
}

test "a cell rests under a brush that's held on it, so no patch that it grows is filled twice" {
  var lab = empty_lab()
  order(edit lab, [:set_growth(true), :press(vec2(0.5, 0.5)), :release])
  play(edit lab, 5s)
  order(edit lab, [:press(vec2(0.5, 0.5))])
  play(edit lab, 4s)
  order(edit lab, [:release])
  play(edit lab, 5s)
  cell = lab.world.dish.cells.get(1) else panic("it's gone")
  expect cell.shape.spots.size > 200 and cell.stock.supplied.min_d == 1000 * cell.shape.spots.size
}

// ## What it takes from the flasks

test "a patch is only grown if both flasks have its whole dose, and a rinse lets it go on" {
  (left, grown, short) = each(
    (Amounts { min_d: 50_000, min_e: 0 }, 0, "the MinE flask is"),
    (Amounts { min_d: 50_000, min_e: 2399 }, 2, "the MinE flask is"),
    (Amounts { min_d: 3000, min_e: 50_000 }, 3, "the MinD flask is"),
    (Amounts { min_d: 999, min_e: 799 }, 0, "both flasks are"),
  )

  var world = World()
  drag(edit world, rod_path(length: 16))
  run(edit world, 2s)
  hoard = world.add(figure.disc(vec2(0, -35), 12), Pose {})
  last = patches_of(world, hoard) - 1
  flasks = world.dish.flasks
  world.fill(hoard, last, Amounts {
    min_d: flasks.min_d - left.min_d,
    min_e: flasks.min_e - left.min_e,
  })

  world.set_growth(true)
  run(edit world, 10s)
  expect patches_of(world, 1) == 353 + grown
  expect cell_in(world, 1).stock.supplied.min_d == 353_000 + 1000 * grown
  expect words_on(world, 1)
    .starts_with("It can't grow, because {short} short. Rinsing a cell refills")

  world.rinse(hoard)
  run(edit world, 4s)
  expect patches_of(world, 1) == 420 and world.dish.flasks == flasks_after(420)
}

test "a cell that has stopped short is measured, says both things, and divides as it would have" {
  var world = World()
  drag(edit world, rod_path(length: 20))
  run(edit world, 2s)
  hoard = world.add(figure.disc(vec2(0, -35), 12), Pose {})
  world.fill(hoard, 0, Amounts { min_e: 10_000_000 })
  var plain = copy world
  world.set_growth(true)
  run(edit world, 3s)
  expect words_on(world, 1)
    == "It can't grow, because the MinE flask is short. Measuring where the waves go."
  run(edit world, 22s)
  run(edit plain, 25s)
  expect world.dish.record.size == 1 and world.dish == plain.dish
}

test "whatever the brush does to a growing cell, each patch gets just one dose" (
  strokes: [(i8, i8, u8); 4],
) {
  set_time_limit(2m)
  var lab = empty_lab()
  order(edit lab, [:set_growth(true), :press(vec2(0.5, 0.5)), :release])
  play(edit lab, 4s)
  for (x, y, steps) in strokes {
    order(edit lab, [:press(vec2(0.5, 0.5)), :move(point_of(lab, vec2(F32(x) / 32, F32(y) / 32)))])
    play_steps(edit lab, steps)
    order(edit lab, [:release])
    play_steps(edit lab, 255 - steps)
  }

  play(edit lab, 1s)
  expect_one_dose_each(lab.world)
  expect_in_order(lab)
}

// ## Growing into a rod, and dividing

test "daughters stay stubs until growth is on, and then grow into rods and find their middles" {
  set_time_limit(2m)
  var world = World()
  drag(edit world, rod_path())
  run(edit world, 85s)
  expect (patches_of(world, 2), patches_of(world, 3)) == (222, 235)
  expect world.dish.flasks == Amounts { min_d: 11_543_000, min_e: 9_634_400 }
  expect words_on(world, 2)
    == "It's too small to divide. Switch on “Cells grow”, or draw on it to add more."

  world.set_growth(true)
  run(edit world, 5s)
  expect (patches_of(world, 2), patches_of(world, 3)) == (322, 335)
  for id in [2, 3] {
    expect words_on(world, id) == "Growing. It's measured once it stops."
  }

  run(edit world, 15s)
  for id in [2, 3] {
    expect patches_of(world, id) == 420
    expect cell_in(world, id).shape.spots.all(spot => spot.y.abs() <= 6)
  }

  expect world.dish.flasks == flasks_after(840)
  run_until_divided(edit world, 3, 40s)
  expect world.dish.record[1..].map(row => row.percent >= 40) == [true, true]
  expect world.dish.cells.values().map(one => one.generation) == [3, 3, 3, 3]
}

test "a dab and a short drag each grow into a rod, and divide near the middle within a minute" {
  (length, patches) = each((F32(0), 145), (F32(16), 353))
  var world = World(cells_grow: true)
  drag(edit world, rod_path(length: length))
  run(edit world, 3s)
  expect patches_of(world, 1) == patches
  run_until_divided(edit world, 1, 57s)
  expect world.dish.record[0].patches == 420 and world.dish.record[0].percent >= 40
}

// The steps and the shares were recorded before cells could grow.
test "a long rod divides as it always has, and only its smaller daughter grows" {
  set_time_limit(2m)
  (moves, step, shares, percent, later) = each(
    (3, 1312, (248, 521), 32, (389, 521)),
    (4, 1317, (222, 547), 28, (362, 547)),
    (8, 1325, (599, 170), 22, (599, 310)),
  )

  var lab = empty_lab()
  order(edit lab, [:set_growth(true)])
  draw_long_rod(edit lab, moves)
  while lab.world.last_division is none and lab.world.steps < 2400 { lab.step(Settings {}) }
  [row] = lab.world.dish.record else panic("it didn't divide")
  expect lab.world.steps == step and (row.first_patches, row.second_patches) == shares
  expect row.patches == 769 and row.percent == percent
  play(edit lab, 10s)
  expect lab.world.dish.cells.values().map(cell => cell.shape.spots.size) == [later.0, later.1]
}

test "growing starts the measuring over, while the trace carries on from the cell's tip" {
  var world = World()
  drag(edit world, rod_path(length: 0))
  run(edit world, 5s)
  world.set_growth(true)
  run(edit world, 1s)
  expect cell_in(world, 1).watch is none and world.bodies.get(1)?.rhythm.samples.size == 72
  run(edit world, 14s)
  body = world.bodies.get(1) else panic("it's gone")
  tip = figure.point_of(cell_in(world, 1).shape.spots[body.rhythm.tip])
  expect (tip - body.pose.pivot).length() > 16 and cell_in(world, 1).watch is not none
}

test "a growing cell's beat is heard as it is, whichever end it grows at" {
  var world = World(cells_grow: true)
  drag(edit world, rod_path())
  run_until_divided(edit world, 1, 30s)
  run(edit world, 9s)
  for _ in 0..12 {
    run(edit world, 1s)
    for _, body in world.bodies { expect 150 < (body.rhythm.period() else 0) < 300 }
  }
}

// ## Room to grow

test "a cell whose end is against the side of the dish grows at its other end" {
  var world = World(cells_grow: true)
  side: F32 = each(-1, 1)
  place_cell(edit world, box(16, 13), pose: Pose { at: vec2(side * 64 - 7.5, 0) })
  for _ in 0..15 {
    run(edit world, 1s)
    expect_apart(world)
  }

  expect patches_of(world, 1) == 420
}

test "a colony of rods that lie on the diagonal doesn't crowd into itself" {
  set_time_limit(10m)
  var world = World(cells_grow: true)
  reach = shading.direction(0.8) * 12
  drag(edit world, [-reach, reach])
  for _ in 0..180 {
    run(edit world, 1s)
    expect_apart(world)
  }

  expect patches_in(world) == 7500
}

test "one rod becomes a colony that fills the dish, and a rinse lets a cell grow again" {
  set_time_limit(10m)
  var world = World(cells_grow: true)
  drag(edit world, rod_path())
  run(edit world, 2s)
  for _ in 2..240 {
    before = copy world.dish.record
    run(edit world, 1s)
    expect world.dish.record[..before.size] == before
    expect patches_in(world) <= 7500 and world.dish.flasks == flasks_after(patches_in(world))
    expect_apart(world)
  }

  rows = copy world.dish.record
  expect world.dish.cells.size >= 16 and rows.size == world.dish.cells.size - 1
  expect rows.count(row => row.percent >= 40) * 10 >= rows.size * 9
  for id, body in world.bodies {
    expect is_one_piece(cell_in(world, id).shape.spots) and is_one_piece(body.outline.spots())
  }

  ids = world.dish.cells.keys()
  stunted = ids.min_by(id => patches_of(world, id)) else panic("there are cells")
  expect words_on(world, stunted) == "It has no room to grow. Rinsing another cell makes some."
  expect ids.all(id => words_on(world, id).contains("no room") == (patches_of(world, id) < 420))
  before = patches_of(world, stunted)
  for id in ids {
    if id != stunted { world.rinse(id) }
  }

  run(edit world, 2s)
  expect patches_of(world, stunted) == before + 40 and world.dish.record == rows
}
