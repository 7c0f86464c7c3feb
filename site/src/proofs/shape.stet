part of shape

// These are the links of the earlier rounds, and those of this round for the first `done` spots.
spec fn is_linked_up_to(links: [Link], spots: [Spot], round: Int, done: Int) -> Bool {
  (every link in links { joins_neighbors(link, spots) })
    and (not are_all_different(spots) or every a, spot in spots {
      every b, other in spots {
        if is_next(spot, other) and round_of(spot, other) < round + Int(a < done) {
          links.has(Link { a, b })
        }
      }
    })
}

spec fn round_of(spot: Spot, next: Spot) -> Int {
  if next.y == spot.y { 2 * spot.x.floor_mod(2) } else { 2 * spot.y.floor_mod(2) + 1 }
}

spec fn points_back(earlier: [Size]) -> Bool {
  every item, other in earlier { other <= item }
}

spec fn is_even_along(colors: [Size], earlier: [Size]) -> Bool {
  every item, other in earlier {
    max(item, other) < colors.size and colors[item] == colors[other]
  }
}
