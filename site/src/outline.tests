import ./samples { box }

test "an outline follows straight edges, and rounds off corners" {
  spots = box(20, 14)
  outline = Outline.of(spots, Bounds.around(spots))
  for point in [vec2(-0.5, 7), vec2(19.5, 7), vec2(10, -0.5), vec2(10, 13.5)] {
    expect (outline.sample(point) - edge).abs() < 0.01
  }

  expect outline.sample(vec2(10, 7)) > 0.99 and outline.sample(vec2(0, 0)) < edge
  expect outline.sample(vec2(-40, 7)) == 0
}

test "a place outside a shape borrows from the spot beside it" {
  spots = box(4, 3)
  bounds = Bounds.around(spots)
  nearest = nearest_spots(spots, bounds)
  expect nearest.all(position => 0 <= position < 12)
  expect bounds.number_of(Spot { x: 6, y: 1 }).map(number => nearest[number]) == 7
  expect bounds.number_of(Spot { x: 2, y: 2 }).map(number => nearest[number]) == 10
}
