import shading { vec2 }
import ./body { Pose }
import ./figure
import ./lab_helpers {
  Move, draw_rod, expect_in_order, lab_of_rods, lineage_of, make_move, order, paused, play,
  play_steps, point_of, point_on, press_at, rinse_cell, rinsing, try_to_undo,
}
import ./notes
import ./stock { Amounts }
import ./world_helpers { numbers_in, patches_in, wall_age, with_placed_rod }

// A new lab shows a slide, and has run for a while. This one hasn't, and has no tour.
pub fn empty_lab() -> Lab { Lab {} }

// The tour takes this world for the slide, if one is given.
pub fn lab_with(take world: World, slide: Slide? = none) -> Lab {
  Lab { world, tour: Tour { slide } }
}

// Rinses a cell with no press, so the hand and the tour know nothing of it.
pub fn rinse_unseen(edit lab: Lab, id: Int) { lab.world.rinse(id) }

test "whatever is done to a cell as it divides, the dish stays in order" (moves: [Move; 8]) {
  set_time_limit(2m)
  var world = with_placed_rod()
  while wall_age(world, 1) < 1000 and world.steps < 2400 { world.step() }
  var lab = lab_with(world), settings = Settings {}
  for move in moves {
    make_move(edit lab, edit settings, move)
    lab.step(settings)
    expect_in_order(lab)
  }
}

test "a sixtieth of a second is no steps when paused, one at normal speed, and three when fast" {
  (speed, steps) = each((Speed.paused, 0), (Speed.normal, 1), (Speed.fast, 3))
  var lab = empty_lab()
  lab.step(Settings { speed })
  expect lab.world.steps == steps
}

test "what's drawn is filled only if the switch is on" {
  settings = Settings { fills: each(false, true) }
  var lab = empty_lab()
  lab.obey(:press(vec2(0.5, 0.5)), settings)
  lab.obey(:release, settings)
  play(edit lab, 1s)
  expect lab.world.dish.cells.get(1)?.stock.has_both_proteins() == settings.fills
}

test "the notebook's advice on a line that's being drawn follows the fill switch" {
  var lab = empty_lab()
  lab.obey(:press(vec2(0.5, 0.5)), Settings {})
  for (fills, start) in [(true, "It's about to be filled"), (false, "It needs")] {
    lab.step(Settings { fills })
    page = notes.notes_on(lab.world, lab.hand, lab.chosen).chosen else panic("it has no notes")
    expect page.status.sentence().starts_with(start)
  }
}

test "only the last cell to be rinsed comes back, and only once" {
  var lab = empty_lab()
  draw_rod(edit lab, 0)
  play(edit lab, 25s)
  for point in [point_on(lab, 2), point_on(lab, 3), point_of(lab, vec2(0, 40))] {
    press_at(edit lab, point, :rinse)
  }

  order(edit lab, [:undo_rinse])
  expect lab.world.dish.cells.keys() == [3] and lab.chosen == 3 and lab.world.dish.record.size == 1
  expect lineage_of(lab, 3) == "235 patches, generation 2, from cell 1"
  before = copy lab.world
  order(edit lab, [:undo_rinse])
  expect lab.world == before
}

test "a growing cell comes back while it's paused, and then grows on with no new rest" {
  var lab = empty_lab()
  order(edit lab, [:set_growth(true), :press(vec2(0.5, 0.5)), :release])
  play(edit lab, 6s)
  (cells, patches) = (copy lab.world.dish.cells, patches_in(lab.world))
  rinse_cell(edit lab, 1)
  lab.step(paused)
  expect lab.world.dish.cells.is_empty()
  lab.obey(:undo_rinse, paused)
  lab.step(paused)
  expect lab.world.dish.cells == cells and 145 < patches < 400
  play(edit lab, 1s)
  expect patches_in(lab.world) == patches + 20
  play(edit lab, 15s)
  expect patches_in(lab.world) == 420
}

test "a new dish has no rinse to undo, and a kept one has its own, unless it has no cells" {
  var lab = empty_lab()
  draw_rod(edit lab, 0)
  play(edit lab, 25s)
  rinse_cell(edit lab, 2)
  order(edit lab, [:show(:rods), :undo_rinse])
  expect lab.world.dish.rinsed is none and lab.world.dish.cells.size == 6
  expect lab.tour.slide == :rods

  // Each of the two dishes has now lost its own cell 2.
  rinse_cell(edit lab, 2)
  for lineage in [
    "222 patches, generation 2, from cell 1",
    "423 patches, generation 1, with no mother",
  ] {
    order(edit lab, [:go_back, :undo_rinse])
    expect lineage_of(lab, 2) == lineage
  }

  order(edit lab, [:clear])
  draw_rod(edit lab, 0)
  rinse_cell(edit lab, 1)
  order(edit lab, [:clear, :undo_rinse])
  expect lab.world.dish.cells.is_empty() and lab.kept?.world.dish.cells.size == 6
}

test "the notebook opens at the cell that comes back, though the tool rests on another" {
  var lab = lab_of_rods(2)
  rinse_cell(edit lab, 1)
  order(edit lab, [:move(point_on(lab, 2)), :undo_rinse])
  play(edit lab, 1s)
  expect lab.chosen == 1
  order(edit lab, [:move(point_on(lab, 2))])
  expect lab.chosen == 2
}

test "a Rinse that's still held down doesn't take the cell again, until it's pressed again" {
  var lab = lab_of_rods(1)
  point = point_on(lab, 1)
  for one in [Order.press(point), :undo_rinse, :move(point)] {
    lab.obey(one, rinsing)
    lab.step(rinsing)
  }

  expect lab.world.dish.cells.has(1)
  press_at(edit lab, point, :rinse)
  expect lab.world.dish.rinsed?.id == 1
}

test "a cell that's rinsed in the middle of its line is filled when it comes back" {
  var lab = empty_lab()
  order(edit lab, [:press(point_of(lab, vec2(-12, 0))), :move(point_of(lab, vec2(12, 0)))])
  lab.step(Settings {})
  lab.step(rinsing)
  expect lab.world.dish.cells.is_empty()
  order(edit lab, [:release, :undo_rinse])
  play(edit lab, 2s)
  expect lab.world.dish.cells.get(1)?.stock.supplied == Amounts { min_d: 457_000, min_e: 365_600 }
}

type Slip = dab(u8) | rinse(u8) | undo | wait

// There are three places, which are too far apart for a cell at one to be in the way at another.
test "whatever is done, an undo brings back just the last cell to be rinsed" (slips: [Slip; 16]) {
  set_time_limit(2m)
  var lab = empty_lab()
  var away: (Int, World)? = none
  for slip in slips {
    before = copy lab.world
    match slip {
      :dab(k) => order(edit lab, [:press(point_of(lab, vec2(F32(k % 3) * 50 - 50, 0))), :release])
      :rinse(k) => {
        press_at(edit lab, point_of(lab, vec2(F32(k % 3) * 50 - 50, 0)), :rinse)
        gone = before.bodies.keys().first_where(id => not lab.world.bodies.has(id))
        if gone is some(id) { away = (id, before) }
      }
      :undo => {
        var (cells, bodies) = (copy before.dish.cells, copy before.bodies)
        if away.take() is some((id, then)) {
          cells[id] = then.dish.cells.get(id) else panic("it was there")
          bodies[id] = then.bodies.get(id) else panic("it was there")
        }

        order(edit lab, [:undo_rinse])
        expect lab.world.dish.cells == cells and lab.world.bodies == bodies
      }
      :wait => play_steps(edit lab, 5)
    }

    expect lab.world.dish.rinsed?.id == away.map(((id, _)) => id)
  }

  expect_in_order(lab)
}

const rinsing_paused = Settings { tool: :rinse, speed: :paused }

fn paused_rods() -> Lab {
  var lab = empty_lab()
  order(edit lab, [:show(:rods)])
  play(edit lab, 5s)
  lab
}

test "a drag of Rinse takes only the first cell that it touches, however quick it is" {
  var lab = paused_rods()
  (start, steps) = (point_of(lab, vec2(-70, -34)), each(1, 0))

  // The quickest drag passes over cell 1 between two of the pointer's reports.
  path = [1, 2, 3].map(id => point_on(lab, id))[each(0, 1)..].list()
  lab.obey(:press(start), rinsing_paused)
  expect lab.world.dish.rinsed is none
  for point in path {
    lab.obey(:move(point), rinsing_paused)
    play_steps(edit lab, steps, settings: rinsing_paused)
  }

  lab.obey(:release, rinsing_paused)
  expect numbers_in(lab.world) == [2, 3, 4, 5, 6]
  order(edit lab, [:undo_rinse])
  expect numbers_in(lab.world) == [1, 2, 3, 4, 5, 6]
}

test "two clicks of Rinse take two cells, and the second comes back" {
  var lab = paused_rods()
  for id in [2, 3] { rinse_cell(edit lab, id) }
  expect numbers_in(lab.world) == [1, 4, 5, 6]
  order(edit lab, [:undo_rinse])
  expect numbers_in(lab.world) == [1, 3, 4, 5, 6]
}

test "Rinse that's held where two cells overlap takes one, which comes back" {
  var lab = empty_lab()
  draw_rod(edit lab, 0)
  play(edit lab, 3s)
  rinse_cell(edit lab, 1)
  order(edit lab, [:press(point_of(lab, vec2(-4, 4))), :move(point_of(lab, vec2(20, 4))), :release])
  play(edit lab, 3s)
  order(edit lab, [:undo_rinse])
  expect lab.world.bodies.count((_, body) => body.cover_at(vec2(4, 2)) > 0.5) == 2

  lab.obey(:press(point_of(lab, vec2(4, 2))), rinsing_paused)
  play(edit lab, 1s, settings: rinsing_paused)
  lab.obey(:release, rinsing_paused)
  expect numbers_in(lab.world).size == 1
  order(edit lab, [:undo_rinse])
  expect numbers_in(lab.world) == [1, 2]
}

type Meanwhile = move(i8, i8) | leave | pick(Tool) | undo | wait

// The cells lie anywhere near the middle, so some overlap.
test "whatever happens while Rinse is held, the press takes one cell at most" (
  places: [(i8, i8); 4],
  start: (i8, i8),
  events: [Meanwhile; 8],
) {
  set_time_limit(2m)
  var world = World()
  for (x, y) in places {
    _ = world.add(figure.disc(vec2(0, 0), 6.8), Pose { at: vec2(F32(x), F32(y)) / 8 })
  }

  var lab = lab_with(world), settings = rinsing_paused
  lab.obey(:press(point_of(lab, vec2(F32(start.0) / 6, F32(start.1) / 6))), settings)
  var taken = 4 - lab.world.dish.cells.size
  for event in events {
    before = numbers_in(lab.world)
    match event {
      :move(x, y) => lab.obey(:move(point_of(lab, vec2(F32(x) / 6, F32(y) / 6))), settings)
      :leave => lab.obey(:leave, settings)
      :pick(tool) => settings.tool = tool
      :undo => try_to_undo(edit lab, settings)
      :wait => lab.step(settings)
    }

    taken += before.count(id => not lab.world.dish.cells.has(id))
  }

  expect taken <= 1
}
