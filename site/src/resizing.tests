// Windows that change shape.
import random
import shading { vec2 }
import ./lab { Lab, Settings, empty_lab }
import ./lab_helpers { draw_line, draw_rod, glance_at, order, play, point_of, rinse_cell }
import ./specimens { Slide }
import ./world { World }
import ./world_helpers { drag, expect_apart, numbers_in, run_steps }

// The picture's proportions on a phone of 780 by 390, and of 390 by 780.
const on_its_side: F32 = 764.0 / 224.0
const upright: F32 = 374.0 / 472.0

fn phone_on_its_side() -> Lab {
  var lab = empty_lab()
  lab.resize(on_its_side)
  lab
}

fn three_rods() -> Lab {
  var lab = phone_on_its_side()
  draw_line(edit lab, vec2(20, 40), vec2(110, 40))
  draw_line(edit lab, vec2(-60, 30), vec2(-30, 30))
  draw_line(edit lab, vec2(20, 0), vec2(120, 0))
  lab
}

fn any_aspect(edit rng: random.Rng) -> F32 { F32(4).pow(F32(rng.float()) * 2 - 1) }

fn draw_anywhere(edit world: World, edit rng: random.Rng) {
  from = (vec2(F32(rng.float()), F32(rng.float())) - 0.5) * world.size
  drag(edit world, [from, from + shading.direction(F32(rng.float()) * 6.283) * 60])
}

test "a tall window gets the same cells, all inside its dish" {
  slide = each(Slide.all)
  var lab = empty_lab()
  lab.resize(0.6)
  lab.obey(:show(slide), Settings {})
  for _, body in lab.world.bodies {
    for feeler in body.feelers {
      room = lab.world.size / 2 - body.pose.to_dish(feeler.point).abs()
      expect min(room.x, room.y) > 0
    }
  }
}

test "turning a phone leaves long rods apart, even in a kept dish, and a rinse can be undone" {
  set_time_limit(2m)
  var lab = three_rods()
  is_kept = each(false, true)
  if is_kept { order(edit lab, [:show(:spiral)]) }
  lab.resize(upright)
  if is_kept { order(edit lab, [:go_back]) }
  play(edit lab, 15s)
  expect_apart(lab.world)
  rinse_cell(edit lab, 1)
  expect not lab.world.dish.cells.has(1)
  order(edit lab, [:undo_rinse])
  expect numbers_in(lab.world) == [1, 2, 3]
}

test "the sides stop short of a rinsed cell's place, so all of it comes back inside them" {
  var lab = phone_on_its_side()
  draw_line(edit lab, vec2(118, 0), vec2(142, 0))
  play(edit lab, 3s)
  rinse_cell(edit lab, 1)
  lab.resize(upright)
  order(edit lab, [:undo_rinse])
  expect lab.world.cell_at(vec2(142, 0)) == 1
  expect_apart(lab.world)
}

test "a dish is only drawn smaller while its cells need that" {
  var lab = three_rods()
  before = copy lab.world
  lab.resize(upright)
  expect lab.world.size == vec2(260, 150) and lab.world.bodies == before.bodies
  lab.resize(on_its_side)
  expect lab.world == before

  lab.resize(upright)
  order(edit lab, [:clear])
  draw_rod(edit lab, 0)
  fresh = copy lab.world
  expect fresh.view == fresh.size and fresh.size.x < 120
  lab.resize(on_its_side)
  expect lab.world.view == before.view and lab.world.size == before.size
}

test "drawing at the picture's edge after each turn doesn't make the dish ever larger" {
  var lab = phone_on_its_side()
  for turn in 0..8 {
    order(edit lab, [:press(vec2(0.5, 0.5)), :move(vec2(1, 1)), :release])
    lab.resize(if turn % 2 == 0 { upright } else { on_its_side })
    expect lab.world.size.x < 376 and lab.world.size.y < 151
    expect_apart(lab.world)
  }
}

test "a dish comes back to fit the window as it now is, with the notebook at the same cell" {
  var lab = empty_lab()
  order(edit lab, [:press(point_of(lab, vec2(62, 0))), :release])
  draw_rod(edit lab, 30)
  glance_at(edit lab, vec2(62, 0))
  order(edit lab, [:show(:rods)])
  lab.resize(0.5)
  order(edit lab, [:go_back])

  // The dab reaches to 68, and cells keep 4 patches from the sides.
  expect lab.world.size == vec2(144, 220) and lab.chosen == 1
  expect (lab.world.view - vec2(144, 288)).length() < 0.001
  play(edit lab, 3s)
  for _, body in lab.world.bodies {
    expect body.feelers.all(feeler => body.pose.to_dish(feeler.point).x.abs() < 69)
  }
}

test "whatever shapes the window takes, every cell stays in the dish and off the rest" (seed: u64) {
  set_time_limit(4m)
  var rng = random.new(seed), world = World()
  for _ in 0..4 {
    draw_anywhere(edit world, edit rng)

    // A cell may be away while the window changes, and the window may change many times.
    world.rinse(rng.below(4))
    for _ in 0..=rng.below(3) { world.resize(any_aspect(edit rng)) }
    _ = world.undo_rinse()
    expect_apart(world)
    run_steps(edit world, 10)
    expect_apart(world)
  }
}
