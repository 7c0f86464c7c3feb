import ./body { Pose }
import ./figure

fn ball_at(x: F32, y: F32) -> Body { Body(figure.disc(vec2(0, 0), 10), Pose { at: vec2(x, y) }) }

fn settle(take start: List<Body>) -> List<Vec2> {
  var bodies = Map<Int, Body>()
  for id, body in start { bodies[id] = body }
  for count in 0..400 { step(edit bodies, vec2(150, 110), F32(count) / 60) }
  bodies.values().map(body => body.pose.at)
}

test "two cells that overlap move apart until there's a gap, and no farther" {
  places = settle([ball_at(-3, 0), ball_at(3, 1)])
  expect 21 < (places[1] - places[0]).length() < 28
  expect places[0].x < -8 and places[1].x > 8
}

test "a cell that's over the side is brought back in" {
  place = settle([ball_at(90, -60)])[0]
  expect 55 < place.x < 63 and -43 < place.y < -35
}

test "a cell that's alone only drifts a little" {
  expect 0 < (settle([ball_at(20, 10)])[0] - vec2(20, 10)).length() < 3
}

test "a rod feels along both of its sides, whichever way it was drawn" {
  along = direction(F32(each(0..12)) * 3.14159 / 12)
  rod = Body(figure.stroke([along * -12, along * 12], each(6.2, 6.8)), Pose {})
  for side in [along.perpendicular(), -along.perpendicular()] {
    expect rod.feelers.count(feeler => (feeler.point - side * 6).length() < 6) >= 3
  }
}
