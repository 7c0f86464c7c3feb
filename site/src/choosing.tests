// Which cell the notebook is open at.
import shading { vec2 }
import ./lab { Lab, Settings, Speed }
import ./lab_helpers { glance_at, lab_of_rods }
import ./notes

test "the notebook is open at a cell from the very first frame" {
  set_time_limit(2m)
  lab = Lab(1.5)
  expect notes.notes_on(lab.world, lab.hand, lab.chosen).chosen is not none
}

test "the notebook follows its own cell's daughter when another cell divides at the same time" {
  var lab = lab_of_rods(2)
  glance_at(edit lab, vec2(0, -30))
  while lab.chosen == 1 and lab.world.steps < 2400 { lab.step(Settings {}) }
  expect lab.world.dish.cells.size == 4 and lab.chosen == 3
}

test "the notebook stays with the cell that was pointed at, however many divide with it" {
  set_time_limit(2m)
  var lab = lab_of_rods(3)
  place = vec2(0, each(-30, 0, 30))
  settings = Settings { speed: each(Speed.normal, :fast) }
  glance_at(edit lab, place)
  while lab.world.dish.cells.size < 6 and lab.world.steps < 2400 {
    lab.step(settings)
    body = lab.world.bodies.get(lab.chosen else 0) else panic("the notebook has no cell")
    expect (body.pose.at.y - place.y).abs() < 10
  }

  expect lab.world.dish.cells.size == 6
}
