// Daughters with thin necks, as the shaders see them.
import shading { Vec2, vec2 }
import ./body { Body }
import ./hand { Hand }
import ./labels
import ./shape { Shape, Spot }
import ./world { World }

fn draw(edit world: World, path: [Vec2]) {
  var hand = Hand()
  hand.press(edit world, path[0])
  for place in path[1..] {
    hand.move_to(edit world, place)
    hand.work(edit world)
  }

  hand.release(edit world)
}

fn run(edit world: World, seconds: Int) {
  for _ in 0..seconds * 60 { world.step() }
}

// How many separate parts of a body have more than this much cover.
fn parts_over(body: Body, level: F32) -> Int {
  var spots = List<Spot>()
  for number, cover in body.outline.cover {
    if cover - body.groove.dent_at(number) > level { spots.push(body.outline.bounds.spot(number)) }
  }

  shape.pieces(spots.size, Shape(spots).links).count
}

// Its edge is drawn at a half. Parts that only meet at a point come apart just above that.
fn is_plainly_one(body: Body) -> Bool {
  [F32(0.47), 0.5, 0.55, 0.6].all(level => parts_over(body, level) == 1)
}

test "a daughter who's a drop and a rod on a thin neck shows as one body, with her number" {
  set_time_limit(2m)
  var world = World()
  draw(edit world, [vec2(-20, 20), vec2(-20, 30), vec2(-30, 20), vec2(5, -35)])
  draw(edit world, [vec2(-20, 30), vec2(-20, -5), vec2(-35, -15), vec2(-25, -25)])
  for seconds in [68, 32] {
    run(edit world, seconds)
    expect world.dish.record.any(row => (row.mother, row.second, row.second_patches) == (3, 5, 734))
    expect world.bodies.all((_, body) => is_plainly_one(body))
    expect world.bodies.all((_, body) => body.outline.sample(body.label) > 0.9)
  }
}

test "a daughter whose two lobes meet at a point is plainly one body" {
  set_time_limit(2m)
  var world = World()
  draw(edit world, [vec2(-15, 5), vec2(15, 0), vec2(30, -10), vec2(-25, 10)])
  draw(edit world, [vec2(15, 0), vec2(-20, 20), vec2(0, 30)])
  run(edit world, 75)
  expect world.bodies.has(7) and world.bodies.all((_, body) => is_plainly_one(body))
}
