import ./dish
import ./world_helpers { run, run_steps, with_slide }

// The direction from the cell's middle toward the MinD that's attached near it.
fn heading_of_wave(world: World) -> Vec2 {
  cell = world.dish.cells.get(1) else panic("it divided")
  var sum = vec2(0, 0)
  for at, spot in cell.shape.spots {
    if point_of(spot).length() < 18 { sum += point_of(spot) * F32(cell.stock.patches[at].stuck) }
  }

  sum.normalize_or_zero()
}

test "no two specimens on a slide overlap, and the flasks can fill them all" {
  slide = each(Slide.all)
  world = with_slide(slide)
  for id, body in world.bodies {
    for feeler in body.feelers {
      place = body.pose.to_dish(feeler.point)
      expect world.bodies.all((other_id, other) => other_id == id or other.cover_at(place) < 0.5)
    }
  }

  needed = specimens_on(slide).sum(specimen => specimen.spots.size * specimen.dose.min_d)
  expect needed < dish.whole_stock.min_d and not world.is_full()
}

test "each specimen is in one piece, and has no spot twice" {
  for specimen in specimens_on(each(Slide.all)) {
    expect Set.of(specimen.spots).size == specimen.spots.size
    expect shape.pieces(specimen.spots.size, shape.Shape(specimen.spots).links).count == 1
  }
}

test "the spiral keeps turning one way, and so has no clear low to divide at" {
  set_time_limit(3m)
  var world = with_slide(:spiral)
  run(edit world, 15s)
  var turned: F32 = 0
  for _ in 0..60 {
    before = heading_of_wave(world)
    run_steps(edit world, 10)
    turned += before.cross(heading_of_wave(world)).atan2(before.dot(heading_of_wave(world)))
  }

  expect turned.abs() > 2 * F32(tau)
  expect world.dish.cells.get(1)?.wall is none
}

// Each division is its step, the mother's number, and the first daughter's MinD. The figures are
// recorded, and not worked out, so that any change to when or where a cell divides is noticed.
test "each slide's cells divide when and where they always have" {
  set_time_limit(2m)
  (slide, recorded) = each(
    (Slide.sampler, "1197 5 205471, 1205 4 218247, 1261 2 645949"),
    (Slide.rods, "1192 2 199334, 1205 4 218247, 1309 5 216454"),
    (Slide.rings, "1190 2 287772, 1197 4 205471, 1299 1 1496141, 1307 3 754181"),
    (Slide.starfish, "1689 1 1958479"),
    (Slide.coil, "1290 1 2778555"),
  )

  var world = with_slide(slide), seen = List<Text>()
  for _ in 0..1800 {
    world.step()
    if world.last_division is some(division) and division.step == world.steps {
      seen.push("{division.step} {division.mother} {division.shares.0.min_d}")
    }
  }

  expect seen.join(", ") == recorded
}
