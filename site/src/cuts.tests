import ./samples { box, spots_where }

fn expect_two_whole_daughters(body: Shape, cut: Cut) {
  sides = cut.sides(body)
  for side in [true, false] {
    var spots = List<Spot>()
    for at, spot in body.spots {
      if sides[at] == side { spots.push(spot) }
    }

    expect spots.size >= 140 and pieces(spots.size, Shape(spots).links).count == 1
  }

  expect Set.of(body.links.filter(link => sides[link.a] != sides[link.b])) == Set.of(cut.severed)
}

test "a rod can be cut across anywhere but near its ends, and never along its length" {
  rod = Shape(box(40, 10))
  cuts = candidates(rod)
  across = cuts.filter(cut => cut.facing == facings[0])
  left_lengths = across.map(cut => cut.sides(rod).count(is_first => is_first) / 10)
  expect left_lengths == [14, 15, 17, 18, 20, 21, 23, 24, 26]
  expect cuts.all(cut => cut.facing != facings[6])
}

test "each daughter of a long rod gets at least a fifth of it" {
  rod = Shape(box(120, 10))
  first_areas = candidates(rod).map(cut => cut.sides(rod).count(is_first => is_first))
  expect first_areas.min() == 240 and first_areas.max() == 960
}

test "a small cell has no candidates" {
  expect candidates(Shape(box(37, 10))).is_empty()
  expect not candidates(Shape(box(38, 10))).is_empty()
}

test "a ring is cut in two places at once" {
  ring = Shape(spots_where(40, 40, (x, y) => not (8 <= x < 32 and 8 <= y < 32)))
  across = candidates(ring).filter(cut => cut.facing == facings[0])
  expect across.any(cut => cut.severed.size == 16)
  for cut in across { expect_two_whole_daughters(ring, cut) }
}

test "a wall across one arm of a horseshoe leaves the other arm alone" {
  horseshoe = Shape(spots_where(30, 40, (x, y) => y >= 30 or not (10 <= x < 20)))
  level = candidates(horseshoe).filter(cut => cut.facing == facings[6] and cut.level == 17)
  expect level.map(cut => cut.severed.size) == [10, 10]
}

// Each bit is a block of 7 by 7 patches, so the shapes have arms, holes and necks.
test "any candidate leaves two whole daughters, in any shape" (bits: u16, pick: u16) {
  blocks = spots_where(28, 28, (x, y) => ((bits | 0x9249) >> (y / 7 * 4 + x / 7)) & 1 == 1)
  body = Shape(blocks[..1] + Shape(blocks[..1]).adjoining(blocks))
  cuts = candidates(body)
  if not cuts.is_empty() {
    expect_two_whole_daughters(body, cuts[Int(pick) % cuts.size])
  }
}
