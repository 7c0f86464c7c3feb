import ./lab_helpers { Move, expect_in_order, make_move }
import ./world_helpers { wall_age, with_placed_rod }

// A new lab shows a slide, and has run for a while. This one hasn't, and has no tour.
pub fn empty_lab() -> Lab { Lab {} }

// The tour takes this world for the slide, if one is given.
pub fn lab_with(take world: World, slide: Slide? = none) -> Lab {
  Lab { world, tour: Tour { slide } }
}

// Rinses a cell with no press, so the hand and the tour know nothing of it.
pub fn rinse_unseen(edit lab: Lab, id: Int) { lab.world.rinse(id) }

test "whatever is done to a cell as it divides, the dish stays in order" (moves: [Move; 8]) {
  set_time_limit(2m)
  var world = with_placed_rod()
  while wall_age(world, 1) < 1000 and world.steps < 2400 { world.step() }
  var lab = lab_with(world), settings = Settings {}
  for move in moves {
    make_move(edit lab, edit settings, move)
    lab.step(settings)
    expect_in_order(lab)
  }
}

test "a sixtieth of a second is no steps when paused, one at normal speed, and three when fast" {
  (speed, steps) = each((Speed.paused, 0), (Speed.normal, 1), (Speed.fast, 3))
  var lab = empty_lab()
  lab.step(Settings { speed })
  expect lab.world.steps == steps
}
