// The shape of a cell, as squares of a lattice. Every cell has a lattice of its own, so a shape
// doesn't change when its cell drifts or turns.

part proofs/shape

pub data Spot { x: Int, y: Int }

pub fn Spot.neighbors(self) -> List<Spot> {
  [(1, 0), (0, 1), (-1, 0), (0, -1)].map(((x, y)) => Spot { x: @x + x, y: @y + y })
}

// Two neighbors, by their positions in a list.
pub data Link { a: Size, b: Size }

pub type Shape { pub readonly spots: List<Spot>, pub readonly links: List<Link> }
  claim every link in @links { joins_neighbors(link, @spots) }
  claim links_all_neighbors(@links, @spots)

pub spec fn joins_neighbors(link: Link, spots: [Spot]) -> Bool {
  max(link.a, link.b) < spots.size and is_next(spots[link.a], spots[link.b])
}

// This says nothing if a spot is there twice.
pub spec fn links_all_neighbors(links: [Link], spots: [Spot]) -> Bool {
  not are_all_different(spots) or every a, spot in spots {
    every b, other in spots {
      if is_next(spot, other) { links.has(Link { a, b }) }
    }
  }
}

// The other is just to the right of the spot, or just below it.
pub spec fn is_next(spot: Spot, other: Spot) -> Bool {
  (other.x == spot.x + 1 and other.y == spot.y) or (other.x == spot.x and other.y == spot.y + 1)
}

// The spot isn't in this shape, and is a neighbor of one that is.
pub fn Shape.is_beside(self, spot: Spot) -> Bool {
  not @spots.has(spot) and @spots.any(own => (own.x - spot.x).abs() + (own.y - spot.y).abs() == 1)
}

pub spec fn are_all_different(spots: [Spot]) -> Bool {
  every a, spot in spots {
    every b, other in spots { a == b or spot != other }
  }
}

// The spots have to be different from each other. They keep their order.
pub fn Shape.new(take spots: List<Spot>) -> Shape {
  claim result.spots == spots

  links = links_between(spots)
  Shape { spots, links }
}

// The links come in four rounds, and no spot is in a round twice. If they were visited row by row,
// molecules would be swept along the rows.
fn links_between(spots: [Spot]) -> List<Link> {
  claim every link in result { joins_neighbors(link, spots) }
  claim links_all_neighbors(result, spots)

  var positions = Map<Spot, Size>(), links = List<Link>()
  for position, spot in spots {
    invariant every known, at in positions { at < position and spots[at] == known }
    invariant every known in spots[..position] { positions.has(known) }

    positions[spot] = position
  }

  for round, (right, down, parity) in [(1, 0, 0), (0, 1, 0), (1, 0, 1), (0, 1, 1)] {
    for a, spot in spots {
      invariant is_linked_up_to(links, spots, round, a)

      if (spot.x * right + spot.y * down).floor_mod(2) != parity { continue }
      b = positions.get(Spot { x: spot.x + right, y: spot.y + down }) else continue
      links.push(Link { a, b })
    }
  }

  links
}

// Those of `offered` that are new, and that would be joined to this shape if all were added.
pub fn Shape.adjoining(self, offered: [Spot]) -> List<Spot> {
  var seen = Set.of(@spots), spots = copy @spots
  for spot in offered {
    if seen.add(spot) { spots.push(spot) }
  }

  whole = Shape(spots)
  piece = pieces(whole.spots.size, whole.links)
  var joined = List<Spot>()
  for position in @spots.size..whole.spots.size {
    if piece.of[position] == 0 { joined.push(whole.spots[position]) }
  }

  joined
}

// `of` says which piece each item is in. Pieces are numbered from 0, in order of their first items.
pub data Pieces { of: List<Size>, count: Size }

// Sorts `count` items into the pieces that `links` join them into.
pub fn pieces(count: Size, links: [Link]) -> Pieces {
  claim result.of.size == count and is_even_across(result.of, links)
  claim is_numbering(result.of, result.count) and result.count <= result.of.size

  // Two items only share a piece if links join them, so no coloring can tell them apart without
  // changing color across a link.
  claim every colors: List<Size> {
    if colors.size == count and is_even_across(colors, links) { follows(colors, result.of) }
  }

  // Each item points to an earlier one in its piece, unless it's the first.
  var earlier = List.filled_by(count, item => Size(item))
  for at, link in links {
    invariant every colors: List<Size> {
      if colors.size == count {
        is_even_along(colors, earlier) == is_even_across(colors, links[..at])
      }
    }

    a = first_in_piece(edit earlier, link.a)
    b = first_in_piece(edit earlier, link.b)
    earlier[max(a, b)] = min(a, b)
  }

  number_pieces(earlier)
}

// It starts with 0, and uses just the numbers below `count`.
pub spec fn is_numbering(piece_of: [Size], count: Int) -> Bool {
  (piece_of.first() else 0) == 0
    and (every piece in piece_of { piece < count })
    and (every number in 0..count {
      any piece in piece_of { piece == number }
    })
}

// The two ends of each link have the same color.
pub spec fn is_even_across(colors: [Size], links: [Link]) -> Bool {
  every link in links {
    max(link.a, link.b) < colors.size and colors[link.a] == colors[link.b]
  }
}

// Items that are in the same piece have the same color.
pub spec fn follows(colors: [Size], piece_of: [Size]) -> Bool {
  piece_of.size <= colors.size and every a, piece in piece_of {
    every b, other in piece_of { piece != other or colors[a] == colors[b] }
  }
}

fn number_pieces(earlier: [Size]) -> Pieces {
  proved require points_back(earlier)
  claim result.of.size == earlier.size and is_even_along(result.of, earlier)
  claim is_numbering(result.of, result.count) and result.count <= result.of.size
  claim every colors: List<Size> {
    if is_even_along(colors, earlier) { follows(colors, result.of) }
  }

  var found = Pieces { of: [], count: 0 }
  for item, other in earlier {
    if other == item {
      found.of.push(found.count)
      found.count += 1
    } else {
      found.of.push(found.of[other])
    }
  }

  found
}

// This shortens the path as it goes, which keeps later searches quick.
fn first_in_piece(edit earlier: [Size], from: Size) -> Size {
  proved require points_back(earlier)
  claim points_back(earlier) and result <= from < earlier.size and earlier[result] == result
  claim every item, other in old earlier { other != item or earlier[item] == item }
  claim every colors: List<Size> {
    is_even_along(colors, earlier) == is_even_along(colors, old earlier)
      and if is_even_along(colors, earlier) { colors[result] == colors[from] }
  }

  var item = from
  while earlier[item] != item {
    invariant points_back(earlier) and (item == from or item < from < earlier.size)

    earlier[item] = earlier[earlier[item]]
    item = earlier[item]
  }

  item
}
