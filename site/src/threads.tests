import ./body { Pose }
import ./samples { box, spots_where }
import ./stock { Amounts }

// Whether a thread passes within a patch of the point.
fn is_marked(stretches: [(Vec2, Vec2)], point: Vec2) -> Bool {
  stretches.any(((from, to)) => {
    share = shading.saturate((point - from).dot(to - from) / (to - from).dot(to - from))
    (from.mix(to, share) - point).length() < 1
  })
}

// A ring, with a spoke that hangs in from the top and stops short of the bottom.
fn ring_with_spoke() -> Shape {
  Shape(
    spots_where(50, 50, (x, y) => not (8 <= x < 42 and 8 <= y < 42) or (20 <= x < 30 and y < 34))
  )
}

test "a thread is drawn wherever a cut severs the cell" {
  body = ring_with_spoke()
  for cut in cuts.candidates(body) {
    stretches = stretches_of(cut, body)
    for link in cut.severed {
      crossing = point_of(body.spots[link.a]).mix(point_of(body.spots[link.b]), 0.5)
      expect is_marked(stretches, crossing)
    }
  }
}

test "a wall through both sides of a ring isn't drawn across a spoke that it spares" {
  body = ring_with_spoke()
  cut = cuts.candidates(body).first_where(cut => cut.facing == cuts.facings[6] and cut.level == 16)
    else panic("there's no such cut")
  stretches = stretches_of(cut, body)
  expect is_marked(stretches, shading.vec2(4, 23.5))
    and is_marked(stretches, shading.vec2(46, 23.5))
  expect not is_marked(stretches, shading.vec2(25, 23.5))
}

test "only clear lows get a thread, and the dashed one is where the wall then starts" {
  var rod = Cell(box(36, 11)), last_dashed = List<(Vec2, Vec2)>()
  for at, spot in box(36, 11) {
    rod.pour(at, Amounts { min_d: 1100 - 5 * spot.x, min_e: 800 })
  }

  tile = Tile {
    pose: Pose {},
    corner: Vec2.zero(),
    first: 0,
    width: 1,
    height: 1,
    is_chosen: false,
  }

  while rod.wall is none and rod.calm_for < 10_000 {
    threads = threads_of(rod, tile)
    lows = rod.watch?.candidates.count(candidate => candidate.low_for > 0) else 0
    expect threads.size == min(lows, 15)
    last_dashed = threads.filter(thread => thread.solid < 1).map(thread => (thread.from, thread.to))
    rod.run(24)
  }

  expect last_dashed.size == 1
  expect threads_of(rod, tile).map(thread => (thread.from, thread.to)) == last_dashed
}
