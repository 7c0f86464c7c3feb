// An outline's blur wipes out thin strips and necks. So a cell only spreads to where a small square
// could slide from inside it, and what's drawn always shows as one cell.
import ./shape { Shape, Spot, pieces }

// A square is named by its top left corner, and has this many spots on a side.
const side = 4

// Those of `offered` that are in or beside a square that can slide there from within `own`.
pub fn reachable(offered: [Spot], own: [Spot]) -> List<Spot> {
  (before, after) = (Set.of(own), Set.of(own + offered))
  squares = Set.of(offered.flat_map(squares_by)).into_list().filter(corner => fits(corner, after))
  piece = pieces(squares.size, Shape(squares).links)

  var rooted = Set<Size>(), reached = Set<Spot>()
  for at, corner in squares {
    if fits(corner, before) { _ = rooted.add(piece.of[at]) }
  }

  for at, corner in squares {
    if rooted.has(piece.of[at]) { _ = reached.add(corner) }
  }

  offered.filter(spot => squares_by(spot).any(corner => reached.has(corner)))
}

// The squares that a spot is in or beside.
fn squares_by(spot: Spot) -> List<Spot> {
  span = side + 2
  List.filled_by(span * span, k => Spot { x: spot.x + 1 - k % span, y: spot.y + 1 - k / span })
}

fn fits(corner: Spot, spots: Set<Spot>) -> Bool {
  for y in corner.y..corner.y + side {
    for x in corner.x..corner.x + side {
      if not spots.has(Spot { x, y }) { return false }
    }
  }

  true
}
