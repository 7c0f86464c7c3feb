// The places where a cell could divide. A candidate is a straight wall that leaves exactly two
// daughters, each in one piece and large enough to live. In a ring it has to cross twice, and in a
// window frame three times.
import ./partings { holds_together }
import ./shape { Link, Shape, Spot, pieces }
import ./slices { Slices }

part proofs/cuts

// These are in patches. A daughter's depth is her area over the length of her new wall, and the
// limit on it rules out slivers.
pub const smallest_mother = 380
pub const smallest_daughter = 140
const least_depth = 9

// A mother is at most this many times the size of either daughter, so she can't just shed her tips.
const most_lopsided = 5

// The directions that walls face, 15 degrees apart. Each is `facing_length` long.
pub const facings: [Spot; 12] = [
  Spot { x: 64, y: 0 },
  Spot { x: 62, y: 17 },
  Spot { x: 55, y: 32 },
  Spot { x: 45, y: 45 },
  Spot { x: 32, y: 55 },
  Spot { x: 17, y: 62 },
  Spot { x: 0, y: 64 },
  Spot { x: -17, y: 62 },
  Spot { x: -32, y: 55 },
  Spot { x: -45, y: 45 },
  Spot { x: -55, y: 32 },
  Spot { x: -62, y: 17 },
]

const facing_length = 64

// Parallel walls are a patch and a half apart, so the band between two is never broken up by the
// lattice's corners.
const band_width = 96

// A wall runs between band `level` and the one before it. `severed` are the links that cross it.
// With none, its average would be 0, and it would pass for the lowest.
pub data Cut { facing: Spot, level: Int, severed: List<Link> } where not severed.is_empty()

pub fn band_of(spot: Spot, facing: Spot) -> Int {
  (spot.x * facing.x + spot.y * facing.y).floor_div(band_width)
}

// README.md's rule for a candidate, with its numbers spelled out. `sides` says which daughter each
// spot goes to.
pub spec fn is_wall(body: Shape, facing: Spot, level: Int, sides: [Bool]) -> Bool {
  sides.size == body.spots.size
    and (any link in body.links { is_between(link, sides) })
    and (every link in body.links {
      if is_between(link, sides) { crosses(link, body, facing, level) }
    })
    and holds_together(sides, body.links)
    and are_large_enough(sides, body.links.count(link => is_between(link, sides)), facing)
}

// This cut is such a wall, and severs just the links between its daughters.
pub spec fn Cut.parts(self, body: Shape, sides: [Bool]) -> Bool {
  is_wall(body, @facing, @level, sides)
    and (every link in @severed { body.links.has(link) })
    and (every link in body.links { @severed.has(link) == is_between(link, sides) })
    and @severed.size == body.links.count(link => is_between(link, sides))
}

pub spec fn is_between(link: Link, sides: [Bool]) -> Bool {
  max(link.a, link.b) < sides.size and sides[link.a] != sides[link.b]
}

// It's one of the shape's links, and its ends are on opposite sides of the line.
pub spec fn crosses(link: Link, body: Shape, facing: Spot, level: Int) -> Bool {
  body.links.has(link)
    and max(link.a, link.b) < body.spots.size
    and is_beyond(body.spots[link.a], facing, level) != is_beyond(body.spots[link.b], facing, level)
}

pub spec fn is_beyond(spot: Spot, facing: Spot, level: Int) -> Bool {
  spot.x * facing.x + spot.y * facing.y >= level * 96
}

pub spec fn are_large_enough(sides: [Bool], links_severed: Int, facing: Spot) -> Bool {
  smaller = min(sides.count(side => side), sides.count(side => not side))
  length = links_severed * 64 / max(facing.x.abs() + facing.y.abs(), 1)
  smaller >= 140 and smaller * 5 >= sides.size and smaller >= 9 * length
}

pub spec fn Cut.is_sound(self, body: Shape) -> Bool {
  any sides: List<Bool> { @parts(body, sides) }
}

// Each wall on this line is among the cuts. Naming the first spot's side `false` loses none.
pub spec fn has_all_walls(cuts: [Cut], body: Shape, facing: Spot, level: Int) -> Bool {
  every sides: List<Bool> {
    if sides.first() == false and is_wall(body, facing, level, sides) {
      any cut in cuts {
        cut.facing == facing and cut.level == level and cut.parts(body, sides)
      }
    }
  }
}

// For each spot, whether it goes to the same daughter as the first spot does.
pub fn Cut.sides(self, body: Shape) -> List<Bool> {
  claim result.size == body.spots.size
  claim if @is_sound(body) { @parts(body, result) }

  // Neighbors are only ever parted by the wall.
  claim every link in body.links { @severed.has(link) or result[link.a] == result[link.b] }

  severed = Set.of(@severed)
  daughters = pieces(body.spots.size, body.links.filter(link => not severed.has(link)))
  with_first = List.filled_by(body.spots.size, at => daughters.of[at] == 0)
  prove every sides: List<Bool> {
    if @parts(body, sides) { @parts(body, with_first) }
  } by {
    spec colors = partings.colors_of(sides)
    prove partings.is_even_within(daughters.of, sides, body.links)
    prove partings.is_one_color(daughters.of, sides, sides[0])
    prove shape.follows(colors, daughters.of)
    prove every at, side in sides { with_first[at] == (side == sides[0]) }
    proof count_same(
      body.links,
      link => is_between(link, sides),
      link => is_between(link, with_first),
    )
    proof either_may_be_first(sides, with_first, body.links)
  }

  with_first
}

pub fn candidates(body: Shape) -> List<Cut> {
  // Each is a wall that README.md allows.
  claim every cut in result {
    cut.is_sound(body) and facings.has(cut.facing) and body.spots.size >= 380
  }

  // And none is left out.
  claim if body.spots.size >= 380 {
    every facing in facings {
      every level: Int { has_all_walls(result, body, facing, level) }
    }
  }

  if body.spots.size < smallest_mother { return [] }
  facings.flat_map(facing => Slices(body, facing).cuts())
}

// Whether daughters of these areas are large enough.
pub fn Cut.can_leave(self, first: Int, second: Int) -> Bool {
  // A slanting wall crosses more links than its length.
  length = @severed.size * facing_length / (@facing.x.abs() + @facing.y.abs())
  smaller = min(first, second)
  smaller >= max(smallest_daughter, length * least_depth)
    and smaller * most_lopsided >= first + second
}
