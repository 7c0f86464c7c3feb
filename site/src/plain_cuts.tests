// A slow search for the candidates, written from README.md. It works a patch at a time, and shares
// no code or constant with cuts.stet or shape.stet, so that one slip can't change both.
import math { pi }
import ./shape { Spot }

// `sides` says which spots go with the first.
pub data PlainCut { facing: Spot, level: Int, sides: List<Bool> }

pub fn plain_cuts(spots: [Spot]) -> List<PlainCut> {
  if spots.size < 380 { return [] }
  neighbors = neighbors_of(spots)
  var found = List<PlainCut>()
  for degrees in 0..180 by 15 {
    angle = F64(degrees) * pi / 180.0
    facing = Spot { x: in_64ths(angle.cos()), y: in_64ths(angle.sin()) }
    distances = spots.map(spot => spot.x * facing.x + spot.y * facing.y)
    for level in (distances.min() else 0) / 96 - 1..=(distances.max() else 0) / 96 + 1 {
      // Cuts all along the line, and tries every way of dealing the parts to two daughters.
      parts = regions(neighbors, distances.map(distance => distance >= level * in_64ths(1.5)))
      for deal in 1..(1 << (parts.max() else 0)) {
        sides = parts.map(part => ((deal * 2) >> part) & 1 == 0)
        if is_allowed(neighbors, sides, facing) { found.push(PlainCut { facing, level, sides }) }
      }
    }
  }

  found
}

fn in_64ths(patches: F64) -> Int { (patches * 64.0).round().to_int_clamped() }

fn is_allowed(neighbors: [List<Int>], sides: [Bool], facing: Spot) -> Bool {
  smaller = min(sides.count(side => side), sides.count(side => not side))
  if smaller < 140 or smaller * 5 < sides.size { return false }
  if regions(neighbors, sides).max() != 1 { return false }

  // The wall is a staircase, and its length is that of the straight line, rounded down.
  var stairs = 0
  for at, others in neighbors {
    if sides[at] { stairs += others.count(other => not sides[other]) }
  }

  smaller >= 9 * (stairs * 64 / (facing.x.abs() + facing.y.abs()))
}

fn neighbors_of(spots: [Spot]) -> List<List<Int>> {
  var positions = Map<(Int, Int), Int>()
  for at, spot in spots { positions[(spot.x, spot.y)] = at }

  spots.map(spot => {
    (x, y) = (spot.x, spot.y)
    [(x - 1, y), (x + 1, y), (x, y - 1), (x, y + 1)].filter_map(place => positions.get(place))
  })
}

// Numbers the stretches of one color from 0, by flooding each in turn.
fn regions(neighbors: [List<Int>], colors: [Bool]) -> List<Int> {
  var numbers = List.filled(colors.size, -1), next = 0
  for start in 0..colors.size {
    if numbers[start] >= 0 { continue }
    numbers[start] = next
    var frontier: List<Int> = [start]
    while frontier.pop() is some(at) {
      for other in neighbors[at] {
        if numbers[other] >= 0 or colors[other] != colors[at] { continue }
        numbers[other] = next
        frontier.push(other)
      }
    }

    next += 1
  }

  numbers
}
