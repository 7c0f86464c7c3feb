// The ways in which something that's in one piece can come apart into exactly two.
import ./shape { Link, pieces }

part proofs/partings

// The items on each side are in one piece. So if no link within a side changes color, then each
// side is all of one color.
pub spec fn holds_together(sides: [Bool], links: [Link]) -> Bool {
  every colors: List<Size> {
    if is_even_within(colors, sides, links) {
      is_one_color(colors, sides, true) and is_one_color(colors, sides, false)
    }
  }
}

pub spec fn is_even_within(colors: [Size], sides: [Bool], links: [Link]) -> Bool {
  colors.size == sides.size and every link in links {
    if max(link.a, link.b) < sides.size and sides[link.a] == sides[link.b] {
      colors[link.a] == colors[link.b]
    }
  }
}

pub spec fn is_one_color(colors: [Size], sides: [Bool], side: Bool) -> Bool {
  colors.size == sides.size and every a, one in sides {
    every b, other in sides {
      if one == side and other == side { colors[a] == colors[b] }
    }
  }
}

// Each way says which items leave item 0 behind, and both they and those that stay are in one
// piece. Trying every subset would take too long on a ladder. So each group that leaves is found
// from a larger one, by taking away an item at its edge.
pub fn partings(count: Size, links: [Link]) -> List<List<Bool>> {
  claim every group in result { group.size == count and holds_together(group, links) }

  if pieces(count, links).count != 1 { return [] }
  var groups = Set.of(pieces_without(0, List.filled(count, true), links)), next = 0
  while next < groups.size {
    invariant every found in groups { found.size == count and holds_together(found, links) }

    group = copy groups.key_at(next)
    for link in links {
      invariant every found in groups { found.size == count and holds_together(found, links) }

      if group[link.a] == group[link.b] { continue }
      groups.extend(pieces_without(if group[link.a] { link.a } else { link.b }, group, links))
    }

    next += 1
  }

  groups.into_list()
}

// The pieces that a group falls into when one item is taken out of it.
fn pieces_without(taken: Size, group: [Bool], links: [Link]) -> List<List<Bool>> {
  proved require taken < group.size and group[taken] and holds_together(group, links)
  proved require is_at_edge(taken, group, links)
  claim every members in result {
    members.size == group.size and holds_together(members, links)
  }

  rest = List.filled_by(group.size, item => group[item] and item != taken)
  piece = pieces(rest.size, links.filter(link => rest[link.a] and rest[link.b]))
  var found = List<List<Bool>>()
  for number in 0..piece.count {
    invariant every members in found {
      members.size == group.size and holds_together(members, links)
    }

    members = List.filled_by(rest.size, item => rest[item] and piece.of[item] == number)
    prove every colors: List<Size> {
      if is_even_within(colors, members, links) { is_one_color(colors, members, true) }
    }

    proof the_rest_holds_together(members, taken, group, links)
    if members.has(true) { found.push(members) }
  }

  found
}
