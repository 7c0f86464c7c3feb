// Daughters with thin necks, as the shaders see them.
import random
import shading { vec2 }
import ./body { Body, Pose }
import ./shape { Shape }
import ./world { World }
import ./world_helpers { drag, run }

// How many separate parts of a body have more than this much cover.
pub fn parts_over(body: Body, level: F32) -> Int {
  var spots = List<Spot>()
  for number, cover in body.outline.cover {
    if cover - body.groove.dent_at(number) > level { spots.push(body.outline.bounds.spot(number)) }
  }

  shape.pieces(spots.size, Shape(spots).links).count
}

// Its edge is drawn at a half. Parts that only meet at a point come apart just above that.
fn is_plainly_one(body: Body) -> Bool {
  [F32(0.47), 0.5, 0.55, 0.6].all(level => parts_over(body, level) == 1)
}

// Up to five lumps of any size, on necks of any length that may be only one patch wide.
fn any_shape(edit rng: random.Rng) -> List<Spot> {
  var spots = figure.disc(vec2(0, 0), 6), at = vec2(0, 0)
  for _ in 0..=rng.below(4) {
    next = at + shading.direction(F32(rng.float()) * 6.283) * F32(rng.below(22))
    spots += figure.stroke([at, next], 0.8 + F32(rng.float()) * 1.6)
    spots += figure.disc(next, F32(rng.float()) * 7)
    at = next
  }

  spots[..1] + Shape(spots[..1]).adjoining(spots)
}

test "a daughter who's a drop and a rod on a thin neck shows as one body, with her number" {
  set_time_limit(2m)
  var world = World()
  drag(edit world, [vec2(-20, 20), vec2(-20, 30), vec2(-30, 20), vec2(5, -35)])
  drag(edit world, [vec2(-20, 30), vec2(-20, -5), vec2(-35, -15), vec2(-25, -25)])
  for time in [68s, 32s] {
    run(edit world, time)
    expect world.dish.record.any(row => (row.mother, row.second, row.second_patches) == (3, 5, 734))
    for _, body in world.bodies {
      expect if body.groove.is_closing { parts_over(body, 0.5) == 1 } else { is_plainly_one(body) }
      expect body.outline.sample(body.label) > 0.9
    }
  }
}

test "a daughter whose two lobes meet at a point is plainly one body" {
  set_time_limit(2m)
  var world = World()
  drag(edit world, [vec2(-15, 5), vec2(15, 0), vec2(30, -10), vec2(-25, 10)])
  drag(edit world, [vec2(15, 0), vec2(-20, 20), vec2(0, 30)])
  run(edit world, 75s)
  expect world.bodies.has(7) and world.bodies.all((_, body) => is_plainly_one(body))
}

test "whatever shape a cell has, it's plainly one body, and has all of its lumps" (seed: u64) {
  set_time_limit(2m)
  var rng = random.new(seed)
  spots = any_shape(edit rng)
  (body, own) = (Body(spots, Pose {}), Set.of(spots))
  expect is_plainly_one(body)
  for spot in spots {
    is_deep = figure.disc(figure.point_of(spot), 3).all(near => own.has(near))
    expect not is_deep or body.outline.at(spot) > 0.5
  }
}
