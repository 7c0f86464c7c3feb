part of slices

// `of` puts each item in one of `count` groups, each of which is held together by its own links.
spec fn is_grouping(of: [Size], count: Int, links: [Link]) -> Bool {
  shape.is_numbering(of, count)
    and (every link in links { max(link.a, link.b) < of.size })
    and every colors: List<Size> {
      if is_even_in_groups(colors, of, links) { shape.follows(colors, of) }
    }
}

spec fn is_even_in_groups(colors: [Size], of: [Size], links: [Link]) -> Bool {
  colors.size == of.size and every link in links {
    if max(link.a, link.b) < of.size and of[link.a] == of[link.b] {
      colors[link.a] == colors[link.b]
    }
  }
}

// The joint is between the groups that the link's ends are in.
spec fn stands_for(joint: Link, link: Link, of: [Size]) -> Bool {
  max(link.a, link.b) < of.size
    and ((joint.a, joint.b) == (of[link.a], of[link.b])
      or (joint.b, joint.a) == (of[link.a], of[link.b]))
}

spec fn Chord.is_in(self, body: Shape, facing: Spot, of: [Size]) -> Bool {
  @severed.size > 0 and stands_for(@slices, @severed[0], of) and every link in @severed {
    crosses(link, body, facing, @level) and stands_for(@slices, link, of)
  }
}

spec fn Slices.joints(self) -> [Link] { @chords.map(chord => chord.slices) }

spec fn Chord.links_severed_by(self, leaves: [Bool]) -> Int {
  if is_between(@slices, leaves) { @severed.size } else { 0 }
}

spec fn is_even_in_bands(colors: [Size], body: Shape, facing: Spot) -> Bool {
  colors.size == body.spots.size and every link in body.links {
    colors[link.a] == colors[link.b]
      or band(body.spots[link.a], facing) != band(body.spots[link.b], facing)
  }
}

spec fn band(spot: Spot, facing: Spot) -> Int {
  (spot.x * facing.x + spot.y * facing.y).floor_div(96)
}

// Each item's side, from those of the groups.
spec fn spread(sides: [Bool], of: [Size]) -> [Bool] {
  of.map(number => sides.get(number) else false)
}

// Each group's side, from those of the items.
spec fn gathered(sides: [Bool], of: [Size], count: Int) -> [Bool] {
  range_list(0, count).map(group => color_of(group, partings.colors_of(sides), of) == 1)
}

// Sides that hold together as groups also do so item by item.
proof fn still_holds_together(sides: [Bool], joints: [Link], of: [Size], links: [Link]) {
  require is_grouping(of, sides.size, links) and holds_together(sides, joints)
  require every joint in joints {
    any link in links { stands_for(joint, link, of) }
  }

  claim holds_together(spread(sides, of), links)

  spec by_item = spread(sides, of)
  prove every colors: List<Size> {
    if partings.is_even_within(colors, by_item, links) {
      partings.is_one_color(colors, by_item, true) and partings.is_one_color(colors, by_item, false)
    }
  } by {
    spec by_group = range_list(0, sides.size).map(number => color_of(number, colors, of))
    prove every item, number in of { by_group[number] == colors[item] }
  }
}

spec fn color_of(group: Int, colors: [Size], of: [Size]) -> Size {
  item = of.find_where(number => number == group) else return 0
  colors.get(item) else 0
}

// The converse: a parting that splits no group is also a parting of the groups.
proof fn is_parting_of_groups(
  sides: [Bool],
  links: [Link],
  of: [Size],
  count: Int,
  joints: [Link],
) {
  require of.size == sides.size and shape.is_numbering(of, count)
  require partings.is_parting(sides, sides.size, links)
  require shape.follows(partings.colors_of(sides), of)
  require every link in links {
    max(link.a, link.b) < of.size
      and (of[link.a] == of[link.b] or any joint in joints { stands_for(joint, link, of) })
  }

  claim spread(gathered(sides, of, count), of) == sides
  claim partings.is_parting(gathered(sides, of, count), count, joints)

  spec by_group = gathered(sides, of, count)
  prove every item, number in of { by_group[number] == sides[item] }
  prove every colors: List<Size> {
    if partings.is_even_within(colors, by_group, joints) {
      partings.is_one_color(colors, by_group, true)
        and partings.is_one_color(colors, by_group, false)
    }
  } by {
    spec by_item = of.map(number => colors[number])
    prove partings.is_even_within(by_item, sides, links)
    prove partings.is_one_color(by_item, sides, true)
      and partings.is_one_color(by_item, sides, false)
  }
}

// A wall splits no slice, and the chords that it severs are on its own line.
proof fn runs_between_slices(slices: Slices, level: Int, sides: List<Bool>) {
  spec leaves = gathered(sides, slices.of, slices.areas.size)

  require sides.first() == false and is_wall(slices.body, slices.facing, level, sides)

  claim spread(leaves, slices.of) == sides
  claim partings.is_parting(leaves, slices.areas.size, slices.joints())
  claim every chord in slices.chords {
    chord.level == level or not is_between(chord.slices, leaves)
  }

  claim any chord in slices.chords { chord.level == level }

  prove is_even_in_bands(partings.colors_of(sides), slices.body, slices.facing)
  is_parting_of_groups(sides, slices.body.links, slices.of, slices.areas.size, slices.joints())
  prove every chord in slices.chords {
    if is_between(chord.slices, leaves) { chord.level == level }
  } by {
    prove is_between(chord.severed[0], sides)
    crosses_one_line(chord.severed[0], slices.body, slices.facing, level, chord.level)
  }
}

proof fn crosses_one_line(link: Link, body: Shape, facing: Spot, level: Int, other: Int) {
  require facing.x.abs() <= 64 and facing.y.abs() <= 64
  require crosses(link, body, facing, level) and crosses(link, body, facing, other)

  claim level == other
}
