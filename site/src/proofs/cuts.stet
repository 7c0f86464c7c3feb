part of cuts

proof fn either_may_be_first(sides: [Bool], renamed: [Bool], links: [Link]) {
  require renamed.size == sides.size > 0 and holds_together(sides, links)
  require every at, side in sides { renamed[at] == (side == sides[0]) }

  claim holds_together(renamed, links)
  claim renamed.count(side => side) == sides.count(side => side == sides[0])
  claim renamed.count(side => not side) == sides.count(side => side != sides[0])
}
