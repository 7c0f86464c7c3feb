part of partings

// The group is everything, or this item of it is linked to one outside.
spec fn is_at_edge(item: Size, group: [Bool], links: [Link]) -> Bool {
  not group.has(false) or any link in links {
    max(link.a, link.b) < group.size
      and group[link.a] != group[link.b]
      and (link.a == item or link.b == item)
  }
}

// Whatever else the group falls into hangs on the item that was taken, and that on the outside.
proof fn the_rest_holds_together(members: List<Bool>, taken: Size, group: [Bool], links: [Link]) {
  require members.size == group.size and taken < group.size and group[taken] and not members[taken]
  require holds_together(group, links) and is_at_edge(taken, group, links)
  require every item, is_member in members { group[item] or not is_member }
  require every link in links {
    if max(link.a, link.b) < group.size
        and group[link.a]
        and group[link.b]
        and link.a != taken
        and link.b != taken {
      members[link.a] == members[link.b]
    }
  }

  claim every colors: List<Size> {
    if is_even_within(colors, members, links) { is_one_color(colors, members, false) }
  } by {
    spec repainted =
      range_list(0, colors.size).map(item => colors[if members[item] { taken } else { item }])
    prove is_even_within(repainted, group, links)
    prove is_one_color(repainted, group, true) and is_one_color(repainted, group, false)
    prove every item, is_member in members { is_member or repainted[item] == repainted[taken] }
  }
}
