test "a stroke covers its path without gaps or repeats, from start to end" {
  spots = stroke([vec2(0, 0), vec2(20, 0)], 1.2)
  expect spots.size == 21 * 3 + 2 and Set.of(spots).size == spots.size
  expect spots.first() == Spot { x: 0, y: -1 } and spots.last()?.x == 20
  expect middle_of(spots) == vec2(10, 0)
}

test "a path encloses its inside, and not its notch" {
  notched = [vec2(-0.5, -0.5), vec2(9.5, -0.5), vec2(4.5, 4.7), vec2(9.5, 9.5), vec2(-0.5, 9.5)]
  inside = enclosed_by(notched)
  expect inside.has(Spot { x: 0, y: 0 }) and inside.has(Spot { x: 4, y: 5 })
  expect not inside.has(Spot { x: 8, y: 5 }) and not inside.has(Spot { x: -1, y: 5 })
  expect enclosed_by([]).is_empty()
}
