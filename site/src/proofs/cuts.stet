part of cuts

// `of` puts each item in one of `count` groups, each of which is held together by its own links.
spec fn is_grouping(of: [Size], count: Int, links: [Link]) -> Bool {
  (every number in of { number < count })
    and (every link in links { max(link.a, link.b) < of.size })
    and every colors: List<Size> {
      if is_even_in_groups(colors, of, links) { shape.follows(colors, of) }
    }
}

spec fn is_even_in_groups(colors: [Size], of: [Size], links: [Link]) -> Bool {
  colors.size == of.size and every link in links {
    if max(link.a, link.b) < of.size and of[link.a] == of[link.b] {
      colors[link.a] == colors[link.b]
    }
  }
}

// The joint is between the groups that the link's ends are in.
spec fn stands_for(joint: Link, link: Link, of: [Size]) -> Bool {
  max(link.a, link.b) < of.size
    and ((joint.a, joint.b) == (of[link.a], of[link.b])
      or (joint.b, joint.a) == (of[link.a], of[link.b]))
}

spec fn Chord.is_in(self, body: Shape, facing: Spot, of: [Size]) -> Bool {
  @severed.size > 0 and stands_for(@slices, @severed[0], of) and every link in @severed {
    crosses(link, body, facing, @level) and stands_for(@slices, link, of)
  }
}

spec fn Slices.joints(self) -> [Link] { @chords.map(chord => chord.slices) }

// Sides that hold together as groups also do so item by item.
proof fn still_holds_together(sides: [Bool], joints: [Link], of: [Size], links: [Link]) {
  require is_grouping(of, sides.size, links) and holds_together(sides, joints)
  require every joint in joints {
    any link in links { stands_for(joint, link, of) }
  }

  claim holds_together(of.map(number => sides[number]), links)

  spec spread = of.map(number => sides[number])
  prove every colors: List<Size> {
    if partings.is_even_within(colors, spread, links) {
      partings.is_one_color(colors, spread, true) and partings.is_one_color(colors, spread, false)
    }
  } by {
    prove is_even_in_groups(colors, of, links)
    spec by_group = range_list(0, sides.size).map(number => color_of(number, colors, of))
    prove every item, number in of { by_group[number] == colors[item] }
    prove partings.is_even_within(by_group, sides, joints)
    prove partings.is_one_color(by_group, sides, true)
      and partings.is_one_color(by_group, sides, false)
  }
}

spec fn color_of(group: Int, colors: [Size], of: [Size]) -> Size {
  item = of.find_where(number => number == group) else return 0
  colors.get(item) else 0
}

proof fn either_may_be_first(sides: [Bool], renamed: [Bool], links: [Link]) {
  require renamed.size == sides.size > 0 and holds_together(sides, links)
  require every at, side in sides { renamed[at] == (side == sides[0]) }

  claim holds_together(renamed, links)
  claim renamed.count(side => side) == sides.count(side => side == sides[0])
  claim renamed.count(side => not side) == sides.count(side => side != sides[0])

  prove renamed == sides.map(side => side == sides[0])
  prove every colors: List<Size> {
    partings.is_even_within(colors, renamed, links) == partings.is_even_within(colors, sides, links)
  }
}
