import ./samples { box, spots_where }

test "every two neighbors are linked once, and nothing else is" (bits: u32) {
  spots = spots_where(6, 5, (x, y) => (bits >> (y * 6 + x)) & 1 == 1)
    .map(spot => Spot { x: spot.x - 3, y: spot.y - 2 })
  links = Shape(spots).links
  for a, one in spots {
    for b, other in spots[..a] {
      are_neighbors = (one.x - other.x).abs() + (one.y - other.y).abs() == 1
      expect links.count(link => link == Link { a, b } or link == Link { a: b, b: a })
        == Int(are_neighbors)
    }
  }
}

test "links join items into pieces" {
  links = [Link { a: 4, b: 2 }, Link { a: 3, b: 0 }, Link { a: 1, b: 4 }]
  expect pieces(6, links) == Pieces { of: [0, 1, 1, 0, 1, 2], count: 3 }
  expect pieces(0, []).count == 0
}

test "a shape only grows by new spots that are joined to it" {
  (next, beyond) = (Spot { x: 2, y: 0 }, Spot { x: 3, y: 0 })
  (inside, diagonal) = (Spot { x: 1, y: 1 }, Spot { x: -1, y: -1 })
  expect Shape(box(2, 2)).adjoining([beyond, inside, diagonal, next, next]) == [beyond, next]
}
