part of partings

// The group is everything, or this item of it is linked to one outside.
spec fn is_at_edge(item: Size, group: [Bool], links: [Link]) -> Bool {
  not group.has(false) or any link in links {
    max(link.a, link.b) < group.size
      and group[link.a] != group[link.b]
      and (link.a == item or link.b == item)
  }
}

// Whatever else the group falls into hangs on the item that was taken, and that on the outside.
proof fn the_rest_holds_together(members: List<Bool>, taken: Size, group: [Bool], links: [Link]) {
  require members.size == group.size and taken < group.size and group[taken] and not members[taken]
  require holds_together(group, links) and is_at_edge(taken, group, links)
  require every item, is_member in members { group[item] or not is_member }
  require every link in links {
    if max(link.a, link.b) < group.size
        and group[link.a]
        and group[link.b]
        and link.a != taken
        and link.b != taken {
      members[link.a] == members[link.b]
    }
  }

  claim every colors: List<Size> {
    if is_even_within(colors, members, links) { is_one_color(colors, members, false) }
  } by {
    spec repainted =
      range_list(0, colors.size).map(item => colors[if members[item] { taken } else { item }])
    prove is_even_within(repainted, group, links)
    prove is_one_color(repainted, group, true) and is_one_color(repainted, group, false)
    prove every item, is_member in members { is_member or repainted[item] == repainted[taken] }
  }
}

spec fn is_inside(inner: [Bool], outer: [Bool]) -> Bool {
  inner.size == outer.size and every item, is_in in inner { outer[item] or not is_in }
}

spec fn is_piece(members: [Bool], number: Int, piece_of: [Size], rest: [Bool]) -> Bool {
  members.size == rest.size == piece_of.size
    and every item, is_in in members { is_in == (rest[item] and piece_of[item] == number) }
}

// Each parting is inside some group, and the first `done` groups have been narrowed at every link.
spec fn is_search(groups: [List<Bool>], done: Int, count: Int, links: [Link]) -> Bool {
  (every group in groups { is_group(group, count, links) })
    and (every k, group in groups { k >= done or is_narrowed(group, links, groups, links) })
    and every leaves: List<Bool> {
      if is_parting(leaves, count, links) {
        any group in groups { is_inside(leaves, group) }
      }
    }
}

// If a parting is inside this group, and leaves out its end of a link that was tried, then it's
// also inside a smaller one.
spec fn is_narrowed(group: [Bool], tried: [Link], groups: [List<Bool>], links: [Link]) -> Bool {
  every leaves: List<Bool> {
    every link in tried {
      if is_parting(leaves, group.size, links)
          and is_inside(leaves, group)
          and is_spare(link, leaves, group) {
        any smaller in groups {
          is_inside(leaves, smaller) and is_inside(smaller, group) and smaller != group
        }
      }
    }
  }
}

spec fn is_spare(link: Link, leaves: [Bool], group: [Bool]) -> Bool {
  max(link.a, link.b) < min(group.size, leaves.size)
    and group[link.a] != group[link.b]
    and not leaves[link.a]
    and not leaves[link.b]
}

// Those that stay hold together, so a group that's too large has an item to spare at its edge.
proof fn narrows_down(leaves: List<Bool>, group: List<Bool>, groups: [List<Bool>], links: [Link]) {
  require is_search(groups, groups.size, leaves.size, links)
    and is_parting(leaves, leaves.size, links)
  require groups.has(group) and is_inside(leaves, group)
  decreases group.count(is_in => is_in)

  claim groups.has(leaves)

  if group == leaves { return }
  spec colors = colors_of(group)
  prove not is_even_within(colors, leaves, links)

  // Some link leads from item 0's side into the group, and the search has narrowed the group there.
  prove any link in links { is_spare(link, leaves, group) }
  if groups.first_where(
    other => is_inside(leaves, other) and is_inside(other, group) and other != group
  ) is some(smaller) {
    has_fewer(smaller, group)
    narrows_down(leaves, smaller, groups, links)
  }
}

proof fn has_fewer(inner: [Bool], outer: [Bool]) {
  require is_inside(inner, outer)

  claim inner == outer or inner.count(is_in => is_in) < outer.count(is_in => is_in)

  if inner.size > 0 { has_fewer(inner[..inner.size - 1], outer[..outer.size - 1]) }
}
