import random
import ./plain_cuts { PlainCut, plain_cuts }
import ./samples { box, spots_where }

fn expect_two_whole_daughters(body: Shape, cut: Cut) {
  sides = cut.sides(body)
  for side in [true, false] {
    var spots = List<Spot>()
    for at, spot in body.spots {
      if sides[at] == side { spots.push(spot) }
    }

    expect spots.size >= 140 and pieces(spots.size, Shape(spots).links).count == 1
  }

  expect Set.of(body.links.filter(link => sides[link.a] != sides[link.b])) == Set.of(cut.severed)
}

// Each candidate is one that the slow search finds, and none is missing or there twice.
fn expect_all_candidates(spots: [Spot]) {
  body = Shape(spots)
  var missing = Set.of(plain_cuts(spots))
  for cut in candidates(body) {
    sides = cut.sides(body)
    expect missing.swap_remove(PlainCut { facing: cut.facing, level: cut.level, sides })
    between = body.links.filter(link => sides[link.a] != sides[link.b])
    expect cut.severed.size == between.size and Set.of(cut.severed) == Set.of(between)
  }

  expect missing.map(cut => (cut.facing, cut.level)) == []
}

test "a rod can be cut across anywhere but near its ends, and never along its length" {
  rod = Shape(box(40, 10))
  cuts = candidates(rod)
  across = cuts.filter(cut => cut.facing == facings[0])
  left_lengths = across.map(cut => cut.sides(rod).count(is_first => is_first) / 10)
  expect left_lengths == [14, 15, 17, 18, 20, 21, 23, 24, 26]
  expect cuts.all(cut => cut.facing != facings[6])
}

test "each daughter of a long rod gets at least a fifth of it" {
  rod = Shape(box(120, 10))
  first_areas = candidates(rod).map(cut => cut.sides(rod).count(is_first => is_first))
  expect first_areas.min() == 240 and first_areas.max() == 960
}

test "a small cell has no candidates" {
  expect candidates(Shape(box(37, 10))).is_empty()
  expect not candidates(Shape(box(38, 10))).is_empty()
}

test "a ring is cut in two places at once" {
  ring = Shape(spots_where(40, 40, (x, y) => not (8 <= x < 32 and 8 <= y < 32)))
  across = candidates(ring).filter(cut => cut.facing == facings[0])
  expect across.any(cut => cut.severed.size == 16)
  for cut in across { expect_two_whole_daughters(ring, cut) }
}

test "a wall across one arm of a horseshoe leaves the other arm alone" {
  horseshoe = Shape(spots_where(30, 40, (x, y) => y >= 30 or not (10 <= x < 20)))
  level = candidates(horseshoe).filter(cut => cut.facing == facings[6] and cut.level == 17)
  expect level.map(cut => cut.severed.size) == [10, 10]
}

// Each bit is a block of 7 by 7 patches, so the shapes have arms, holes and necks.
test "any candidate leaves two whole daughters, in any shape" (bits: u16, pick: u16) {
  blocks = spots_where(28, 28, (x, y) => ((bits | 0x9249) >> (y / 7 * 4 + x / 7)) & 1 == 1)
  body = Shape(blocks[..1] + Shape(blocks[..1]).adjoining(blocks))
  cuts = candidates(body)
  if not cuts.is_empty() {
    expect_two_whole_daughters(body, cuts[Int(pick) % cuts.size])
  }
}

test "a window frame with four panes is cut in three places at once" {
  frame = spots_where(63, 63, (x, y) => x % 25 < 13 or y % 25 < 13)
  expect_all_candidates(frame)
  cuts = candidates(Shape(frame))
  expect cuts.size == 300
  expect cuts.any(cut => cut.facing == facings[0] and cut.severed.size == 3 * 13)
}

test "a ladder is cut through all seven rungs, and a ring inside a ring through either or both" {
  ladder = spots_where(52, 30, (x, y) => x % 8 < 4 or not (8 <= y < 22))
  expect candidates(Shape(ladder)).any(cut => cut.facing == facings[6] and cut.severed.size == 28)
  expect_all_candidates(ladder)
  expect_all_candidates(spots_where(44, 44, (x, y) => {
    depth = min(min(x, 43 - x), min(y, 43 - y))
    depth < 5 or 8 <= depth < 14 or (depth < 8 and 20 <= y < 24)
  }))
}

test "the limits on a mother and on her daughters hold to the very patch" {
  // In turn: 379 and 380 patches, daughters near 140, near a fifth, and near a depth of 9.
  (width, height) = each((38, 10), (40, 10), (100, 9), (21, 20), (18, 24))
  spots = box(width, height)
  expect_all_candidates(spots)
  expect_all_candidates(spots[1..])
}

test "a shape that's already in two pieces has no candidates" {
  expect candidates(Shape(spots_where(60, 10, (x, _) => x != 30))).is_empty()
}

// Three blocks in four are there, and a few patches aren't, which makes pinholes and ragged edges.
test "in any shape, the candidates are just those that a slow search finds" (seed: u64) {
  var rng = random.new(seed)
  blocks = List.filled_by(36, _ => rng.below(4) > 0)
  (left, top) = (rng.below(60), rng.below(60))
  var spots = spots_where(30, 30, (x, y) => blocks[y / 5 * 6 + x / 5] and rng.below(60) > 0)
    .map(spot => Spot { x: spot.x - left, y: spot.y - top })
  rng.shuffle(edit spots)
  expect_all_candidates(spots[..1] + Shape(spots[..1]).adjoining(spots))
}
