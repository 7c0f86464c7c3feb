import ./samples { box, spots_where }

// A second block to the right of `box(8, 8)`, on a neck that's 8 long and this wide.
fn block_on_neck(width: Int) -> List<Spot> {
  spots_where(24, 8, (x, y) => x >= 16 or (x >= 8 and y < width))
}

test "a cell spreads along a neck that's 4 wide, and only one spot into a thinner one" {
  expect reachable(block_on_neck(4), box(8, 8)) == block_on_neck(4)
  expect reachable(block_on_neck(3), box(8, 8)) == List.filled_by(3, y => Spot { x: 8, y })
}

test "a cell doesn't spread into a block that it only touches at a corner" {
  block = spots_where(16, 15, (x, y) => x >= 8 and y >= 7)
  expect reachable(block, box(8, 8)) == [Spot { x: 8, y: 7 }, Spot { x: 8, y: 8 }]
}
