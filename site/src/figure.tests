test "a stroke covers its path without gaps or repeats, from start to end" {
  spots = stroke([vec2(0, 0), vec2(20, 0)], 1.2)
  expect spots.size == 21 * 3 + 2 and Set.of(spots).size == spots.size
  expect spots.first() == Spot { x: 0, y: -1 } and spots.last()?.x == 20
  expect middle_of(spots) == vec2(10, 0)
}

test "a wall encloses its inside, and not its notch" {
  notched = [vec2(-1, -1), vec2(10, -1), vec2(5.5, 4.7), vec2(10, 10), vec2(-1, 10), vec2(-1, -1)]
  inside = enclosed_by(stroke(notched, 0.9))
  expect inside.has(Spot { x: 0, y: 0 }) and inside.has(Spot { x: 4, y: 5 })
  expect not inside.has(Spot { x: 8, y: 5 }) and not inside.has(Spot { x: -1, y: 5 })
  expect enclosed_by(stroke(notched[..5], 0.9)).is_empty() and enclosed_by([]).is_empty()
}
