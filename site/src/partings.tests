// Whether the items on one side can all be reached from each other without leaving it.
fn is_in_one_piece(group: [Bool], side: Bool, links: [Link]) -> Bool {
  var reached: List<Int> = [group.find(side) else return false]
  for _ in group {
    for link in links {
      for (from, to) in [(link.a, link.b), (link.b, link.a)] {
        if reached.has(from) and group[to] == side and not reached.has(to) { reached.push(to) }
      }
    }
  }

  reached.size == group.count(other => other == side)
}

test "however five items are linked, each way to part them is found once" {
  pairs = [(0, 1), (2, 0), (0, 3), (4, 0), (1, 2), (3, 1), (1, 4), (2, 3), (4, 2), (3, 4)]
  for bits in 0..1024 {
    var links = List<Link>()
    for k, (a, b) in pairs {
      if (bits >> k) & 1 == 1 { links.push(Link { a, b }) }
    }

    every_group =
      List.filled_by(16, deal => List.filled_by(5, item => ((deal * 2) >> item) & 1 == 1))
    expected = every_group.filter(group => {
      is_in_one_piece(group, true, links)
        and is_in_one_piece(group, false, links)
        and links.any(link => group[link.a] != group[link.b])
    })

    expect partings(5, links).sorted() == expected.sorted()
  }
}

test "two rails with 40 rungs between them part in one way, and a ring of 40 in 780" {
  expect partings(2, List.filled(40, Link { a: 0, b: 1 })) == [[false, true]]
  expect partings(40, List.filled_by(40, a => Link { a, b: (a + 1) % 40 })).size == 40 * 39 / 2
}
