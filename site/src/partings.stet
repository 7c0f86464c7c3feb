// The ways in which something that's in one piece can come apart into exactly two.
import ./shape { Link, pieces }

// Each way says which items leave item 0 behind, and both they and those that stay are in one
// piece. Trying every subset would take too long on a ladder. So each group that leaves is found
// from a larger one, by taking away an item at its edge.
pub fn partings(count: Size, links: [Link]) -> List<List<Bool>> {
  if pieces(count, links).count != 1 { return [] }
  var groups = Set.of(pieces_without(0, List.filled(count, true), links)), next = 0
  while next < groups.size {
    group = copy groups.key_at(next)
    for link in links {
      if group[link.a] == group[link.b] { continue }
      groups.extend(pieces_without(if group[link.a] { link.a } else { link.b }, group, links))
    }

    next += 1
  }

  groups.into_list()
}

// The pieces that a group falls into when one item is taken out of it.
fn pieces_without(taken: Size, group: [Bool], links: [Link]) -> List<List<Bool>> {
  rest = List.filled_by(group.size, item => group[item] and item != taken)
  piece = pieces(rest.size, links.filter(link => rest[link.a] and rest[link.b]))
  var found = List<List<Bool>>()
  for number in 0..piece.count {
    members = List.filled_by(rest.size, item => rest[item] and piece.of[item] == number)
    if members.has(true) { found.push(members) }
  }

  found
}
