// The ways in which something that's in one piece can come apart into exactly two.
import ./shape { Link, pieces }

part proofs/partings

// The items on each side are in one piece. So if no link within a side changes color, then each
// side is all of one color.
pub spec fn holds_together(sides: [Bool], links: [Link]) -> Bool {
  every colors: List<Size> {
    if is_even_within(colors, sides, links) {
      is_one_color(colors, sides, true) and is_one_color(colors, sides, false)
    }
  }
}

pub spec fn is_even_within(colors: [Size], sides: [Bool], links: [Link]) -> Bool {
  colors.size == sides.size and every link in links {
    if max(link.a, link.b) < sides.size and sides[link.a] == sides[link.b] {
      colors[link.a] == colors[link.b]
    }
  }
}

pub spec fn is_one_color(colors: [Size], sides: [Bool], side: Bool) -> Bool {
  colors.size == sides.size and every a, one in sides {
    every b, other in sides {
      if one == side and other == side { colors[a] == colors[b] }
    }
  }
}

pub spec fn colors_of(sides: [Bool]) -> [Size] {
  sides.map(side => Size(if side { 1 } else { 0 }))
}

// Some items leave item 0 behind, across at least one link, and both sides hold together.
pub spec fn is_parting(leaves: [Bool], count: Int, links: [Link]) -> Bool {
  leaves.size == count > 0
    and not leaves[0]
    and holds_together(leaves, links)
    and any link in links {
      max(link.a, link.b) < count and leaves[link.a] != leaves[link.b]
    }
}

// Each way says which items leave item 0 behind. Trying every subset would take too long on a
// ladder. So each group that leaves is found from a larger one, by taking away an item at its edge.
pub fn partings(count: Size, links: [Link]) -> List<List<Bool>> {
  claim every group in result { is_group(group, count, links) }
  claim every leaves: List<Bool> {
    if is_parting(leaves, count, links) { result.has(leaves) }
  }

  if pieces(count, links).count != 1 { return [] }
  var groups = Set.of(pieces_without(0, List.filled(count, true), links)), next = 0
  while next < groups.size {
    group = copy groups.key_at(next)
    for at, link in links {
      invariant next < groups.size and groups.keys()[next] == group
      invariant is_search(groups.keys(), next, count, links)
      invariant is_narrowed(group, links[..at], groups.keys(), links)

      if group[link.a] == group[link.b] { continue }
      spec before = groups.keys()
      groups.extend(pieces_without(if group[link.a] { link.a } else { link.b }, group, links))
      prove every k, known in before { groups.keys()[k] == known }
    }

    next += 1
  }

  prove every leaves: List<Bool> {
    if is_parting(leaves, count, links) { groups.keys().has(leaves) }
  } by {
    prove every group in groups.keys() {
      if is_inside(leaves, group) { groups.keys().has(leaves) }
    } by {
      proof narrows_down(leaves, group, groups.keys(), links)
    }
  }

  groups.into_list()
}

pub spec fn is_group(group: [Bool], count: Int, links: [Link]) -> Bool {
  group.size == count > 0 and not group[0] and holds_together(group, links)
}

// The pieces that a group falls into when one item is taken out of it.
fn pieces_without(taken: Size, group: [Bool], links: [Link]) -> List<List<Bool>> {
  proved require taken < group.size and group[taken] and holds_together(group, links)
  proved require is_at_edge(taken, group, links)
  claim every members in result {
    is_inside(members, group) and not members[taken] and holds_together(members, links)
  }

  claim every leaves: List<Bool> {
    if is_parting(leaves, group.size, links) and is_inside(leaves, group) and not leaves[taken] {
      any members in result { is_inside(leaves, members) }
    }
  }

  rest = List.filled_by(group.size, item => group[item] and item != taken)
  piece = pieces(rest.size, links.filter(link => rest[link.a] and rest[link.b]))
  var found = List<List<Bool>>()
  for number in 0..piece.count {
    invariant every members in found {
      is_inside(members, group) and not members[taken] and holds_together(members, links)
    }

    invariant every item, is_left in rest {
      if is_left and piece.of[item] < number {
        any members in found { is_piece(members, piece.of[item], piece.of, rest) }
      }
    }

    members = List.filled_by(rest.size, item => rest[item] and piece.of[item] == number)
    prove is_piece(members, number, piece.of, rest)

    proof the_rest_holds_together(members, taken, group, links)
    if members.has(true) { found.push(members) }
  }

  prove every leaves: List<Bool> {
    if is_parting(leaves, group.size, links) and is_inside(leaves, rest) {
      any members in found { is_inside(leaves, members) }
    }
  } by {
    spec colors =
      range_list(0, rest.size).map(item => piece.of[if leaves[item] { item } else { 0 }])
    prove is_even_within(colors, leaves, links)
    prove is_one_color(colors, leaves, true)
    prove every item, does_leave in leaves {
      every members in found {
        if does_leave and is_piece(members, piece.of[item], piece.of, rest) {
          is_inside(leaves, members)
        }
      }
    }
  }

  found
}
