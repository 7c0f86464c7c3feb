// When the tour moves on to the next slide, and what holds or ends it.
// An empty dish that counts as the last slide, since nothing ever happens in it.
import shading { vec2 }
import ./lab { Lab, Settings, lab_with }
import ./lab_helpers { paused, play, play_steps }
import ./world { World }
import ./world_helpers { with_placed_rod }

fn quiet_lab() -> Lab { lab_with(World(), slide: :colony) }

test "after a long lull, the picture fades out and the first slide comes round again" {
  var lab = quiet_lab()
  play(edit lab, 50s)
  expect lab.tour.veil == 0 and lab.world.dish.cells.is_empty()
  play(edit lab, 1s)
  expect lab.tour.veil > 0.5 and lab.world.dish.cells.size == 5
  play(edit lab, 1s)
  expect lab.tour.veil == 0 and lab.tour.slide == :sampler
}

test "the slides come in turn" {
  var tour = Tour { slide: :sampler }, seen = List<Slide>()
  for _ in 0..7 * 60 {
    if seen.size < 7 and tour.step(50 * 60 + 1) is some(next) {
      seen.push(next)
      tour.begin(next)
    }
  }

  expect seen == [:rods, :spiral, :rings, :starfish, :coil, :colony, :sampler]
}

test "a division puts off the next slide" {
  var lab = lab_with(with_placed_rod(), slide: :colony)
  play(edit lab, 30s)
  division = lab.world.last_division else panic("it didn't divide")
  while lab.tour.veil == 0 and lab.world.steps < 9000 { lab.step(Settings {}) }
  expect lab.world.steps == division.step + 50 * 60 + 1
}

test "moving the pointer puts off the next slide, and pressing ends the tour" {
  var watched = quiet_lab(), touched = quiet_lab()
  touched.obey(:press(vec2(0.5, 0.5)), Settings { tool: :rinse })
  touched.obey(:release, Settings { tool: :rinse })
  play(edit touched, 200s)
  play(edit watched, 40s)
  watched.obey(:move(vec2(0.5, 0.5)), Settings {})
  play(edit watched, 40s)
  expect watched.world.dish.cells.is_empty() and touched.world.dish.cells.is_empty()
}

test "pausing as the picture fades keeps the slide" {
  var lab = quiet_lab()
  while lab.tour.veil < 0.3 { lab.step(Settings {}) }
  play(edit lab, 2s, settings: paused)
  expect lab.tour.slide == :colony and lab.tour.veil == 0
}

test "at whatever moment of the tour it's paused, the world stays just as it was" {
  var lab = quiet_lab()
  play_steps(edit lab, each(0..=12) * 10 + 50 * 60 - 20)
  before = copy lab.world
  play(edit lab, 2s, settings: paused)
  expect lab.world == before and lab.tour.veil == 0
}
