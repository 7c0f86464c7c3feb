// The places where a cell could divide. A candidate is a straight wall that leaves exactly two
// daughters, each in one piece and large enough to live. In a ring it has to cross twice, and in a
// window frame three times.
import ./partings { holds_together }
import ./shape { Link, Shape, Spot, pieces }

part proofs/cuts

// These are in patches. A daughter's depth is her area over the length of her new wall, and the
// limit on it rules out slivers.
pub const smallest_mother = 380
pub const smallest_daughter = 140
const least_depth = 9

// A mother is at most this many times the size of either daughter, so she can't just shed her tips.
const most_lopsided = 5

// The directions that walls face, 15 degrees apart. Each is `facing_length` long.
pub const facings: [Spot; 12] = [
  Spot { x: 64, y: 0 },
  Spot { x: 62, y: 17 },
  Spot { x: 55, y: 32 },
  Spot { x: 45, y: 45 },
  Spot { x: 32, y: 55 },
  Spot { x: 17, y: 62 },
  Spot { x: 0, y: 64 },
  Spot { x: -17, y: 62 },
  Spot { x: -32, y: 55 },
  Spot { x: -45, y: 45 },
  Spot { x: -55, y: 32 },
  Spot { x: -62, y: 17 },
]

const facing_length = 64

// Parallel walls are a patch and a half apart, so the band between two is never broken up by the
// lattice's corners.
const band_width = 96

// A wall runs between band `level` and the one before it. `severed` are the links that cross it.
// With none, its average would be 0, and it would pass for the lowest.
pub data Cut { facing: Spot, level: Int, severed: List<Link> } where not severed.is_empty()

pub fn band_of(spot: Spot, facing: Spot) -> Int {
  (spot.x * facing.x + spot.y * facing.y).floor_div(band_width)
}

// README.md's rule for a candidate, with its numbers spelled out. `sides` says which daughter each
// spot goes to.
pub spec fn is_wall(body: Shape, facing: Spot, level: Int, sides: [Bool]) -> Bool {
  sides.size == body.spots.size
    and (any link in body.links { is_between(link, sides) })
    and (every link in body.links {
      if is_between(link, sides) { crosses(link, body, facing, level) }
    })
    and holds_together(sides, body.links)
    and are_large_enough(sides, body.links.count(link => is_between(link, sides)), facing)
}

// This cut is such a wall, and severs just the links between its daughters.
pub spec fn Cut.parts(self, body: Shape, sides: [Bool]) -> Bool {
  is_wall(body, @facing, @level, sides)
    and (every link in @severed { body.links.has(link) })
    and (every link in body.links { @severed.has(link) == is_between(link, sides) })
    and @severed.size == body.links.count(link => is_between(link, sides))
}

pub spec fn is_between(link: Link, sides: [Bool]) -> Bool {
  max(link.a, link.b) < sides.size and sides[link.a] != sides[link.b]
}

// It's one of the shape's links, and its ends are on opposite sides of the line.
pub spec fn crosses(link: Link, body: Shape, facing: Spot, level: Int) -> Bool {
  body.links.has(link)
    and max(link.a, link.b) < body.spots.size
    and is_beyond(body.spots[link.a], facing, level) != is_beyond(body.spots[link.b], facing, level)
}

pub spec fn is_beyond(spot: Spot, facing: Spot, level: Int) -> Bool {
  spot.x * facing.x + spot.y * facing.y >= level * 96
}

pub spec fn are_large_enough(sides: [Bool], links_severed: Int, facing: Spot) -> Bool {
  smaller = min(sides.count(side => side), sides.count(side => not side))
  length = links_severed * 64 / max(facing.x.abs() + facing.y.abs(), 1)
  smaller >= 140 and smaller * 5 >= sides.size and smaller >= 9 * length
}

pub spec fn Cut.is_sound(self, body: Shape) -> Bool {
  any sides: List<Bool> { @parts(body, sides) }
}

pub spec fn has_all_walls(cuts: [Cut], body: Shape, facing: Spot, level: Int) -> Bool {
  every sides: List<Bool> {
    if sides.first() == false and is_wall(body, facing, level, sides) {
      any cut in cuts {
        cut.facing == facing and cut.level == level and cut.parts(body, sides)
      }
    }
  }
}

// For each spot, whether it goes to the same daughter as the first spot does.
pub fn Cut.sides(self, body: Shape) -> List<Bool> {
  claim result.size == body.spots.size
  claim if @is_sound(body) { @parts(body, result) }

  // Neighbors are only ever parted by the wall.
  claim every link in body.links { @severed.has(link) or result[link.a] == result[link.b] }

  severed = Set.of(@severed)
  daughters = pieces(body.spots.size, body.links.filter(link => not severed.has(link)))
  with_first = List.filled_by(body.spots.size, at => daughters.of[at] == 0)
  prove every sides: List<Bool> {
    if @parts(body, sides) { @parts(body, with_first) }
  } by {
    spec colors = partings.colors_of(sides)
    prove partings.is_even_within(daughters.of, sides, body.links)
    prove partings.is_one_color(daughters.of, sides, sides[0])
    prove shape.follows(colors, daughters.of)
    prove every at, side in sides { with_first[at] == (side == sides[0]) }
    proof count_same(
      body.links,
      link => is_between(link, sides),
      link => is_between(link, with_first),
    )
    proof either_may_be_first(sides, with_first, body.links)
  }

  with_first
}

pub fn candidates(body: Shape) -> List<Cut> {
  claim every cut in result {
    cut.is_sound(body) and facings.has(cut.facing) and body.spots.size >= 380
  }

  // None is left out. Naming the first spot's side `false` loses no wall.
  claim if body.spots.size >= 380 {
    every facing in facings {
      every level: Int { has_all_walls(result, body, facing, level) }
    }
  }

  if body.spots.size < smallest_mother { return [] }
  facings.flat_map(facing => Slices(body, facing).cuts())
}

// A shape that's sliced by every wall of one facing. There are far fewer slices than spots, so it's
// quick to ask what a cut would leave.
type Slices {
  facing: Spot,
  areas: List<Size>,
  chords: List<Chord>,
  body: ProofOnly<Shape>,
  of: ProofOnly<List<Size>>,  // Which slice each spot is in.
}
  claim @of.size == @body.spots.size and is_grouping(@of, @areas.size, @body.links)
  claim every colors: List<Size> {
    if is_even_in_bands(colors, @body, @facing) { shape.follows(colors, @of) }
  }
  claim every leaves: List<Bool> {
    leaves.size != @areas.size
      or @chords.sum(chord => chord.links_severed_by(leaves))
        == @body.links.count(link => is_between(link, spread(leaves, @of)))
  }
  claim @facing.x.abs() <= 64 and @facing.y.abs() <= 64
  claim every slice, area in @areas { area == @of.count(other => other == slice) }
  claim every chord in @chords { chord.is_in(@body, @facing, @of) }
  claim every link in @body.links {
    @of[link.a] == @of[link.b] or any chord in @chords { chord.severed.has(link) }
  }

// Where two slices meet, from one edge of the cell to another.
data Chord { slices: Link, level: Int, severed: List<Link> }

fn Slices.new(body: Shape, facing: Spot) -> Slices {
  proved require facing.x.abs() <= 64 and facing.y.abs() <= 64
  claim identical(result.body, body) and result.facing == facing

  bands = body.spots.map(spot => band_of(spot, facing))
  slice = pieces(bands.size, body.links.filter(link => bands[link.a] == bands[link.b]))
  var chords = Map<(Link, Int), Chord>()
  for at, link in body.links {
    invariant every key, chord in chords {
      key == (chord.slices, chord.level) and chord.is_in(body, facing, slice.of)
    }

    invariant every done in body.links[..at] {
      max(done.a, done.b) < bands.size
        and (slice.of[done.a] == slice.of[done.b]
          or any _, chord in chords { chord.severed.has(done) })
    }

    invariant every leaves: List<Bool> {
      leaves.size != slice.count
        or chords.values().sum(chord => chord.links_severed_by(leaves))
          == body.links[..at].count(done => is_between(done, spread(leaves, slice.of)))
    }

    (a, b) = (slice.of[link.a], slice.of[link.b])
    if a == b { continue }
    slices = Link { a: min(a, b), b: max(a, b) }
    level = max(bands[link.a], bands[link.b])
    prove crosses(link, body, facing, level)
    chords.get_or_insert((slices, level), Chord { slices, level, severed: [] }).severed.push(link)
  }

  var areas = List.filled(slice.count, Size(0))
  for at, number in slice.of {
    invariant every k, area in areas { area == slice.of[..at].count(other => other == k) }

    areas[number] += 1
  }

  Slices {
    facing,
    areas,
    chords: chords.values(),
    body: proof_only(body),
    of: proof_only(slice.of),
  }
}

fn Slices.cuts(self) -> List<Cut> {
  claim every cut in result { cut.is_sound(@body) and cut.facing == @facing }
  claim every level: Int { has_all_walls(result, @body, @facing, level) }

  levels = Set.of(@chords.map(chord => chord.level)).into_list().sorted()
  var found = List<Cut>()
  for at, level in levels {
    invariant every cut in found { cut.is_sound(@body) and cut.facing == @facing }
    invariant every done in levels[..at] { has_all_walls(found, @body, @facing, done) }

    found.append(@cuts_at(level))
  }

  prove every level: Int {
    every sides: List<Bool> {
      if sides.first() == false and is_wall(@body, @facing, level, sides) { levels.has(level) }
    }
  } by {
    runs_between_slices(self, level, sides)
  }

  found
}

// Cuts all along one line, and tries each way to put the parts back together as two daughters.
fn Slices.cuts_at(self, level: Int) -> List<Cut> {
  claim every cut in result { cut.is_sound(@body) and cut.facing == @facing }
  claim has_all_walls(result, @body, @facing, level)

  on_line = @chords.filter(chord => chord.level == level)
  elsewhere = @chords.filter(chord => chord.level != level).map(chord => chord.slices)
  part = pieces(@areas.size, elsewhere)
  joints = on_line.map(chord => Link { a: part.of[chord.slices.a], b: part.of[chord.slices.b] })
  groups = partings.partings(part.count, joints)
  prove is_grouping(part.of, part.count, @joints())
  prove every chord in @chords {
    max(chord.slices.a, chord.slices.b) < @areas.size
      and if chord.level == level {
        any joint in joints { stands_for(joint, chord.slices, part.of) }
      } else {
        part.of[chord.slices.a] == part.of[chord.slices.b]
      }
  }

  var found = List<Cut>()
  for at, group in groups {
    invariant every cut in found { cut.is_sound(@body) and cut.facing == @facing }
    invariant every tried in groups[..at] {
      sides = spread(spread(tried, part.of), @of)
      if is_wall(@body, @facing, level, sides) {
        any cut in found { cut.level == level and cut.parts(@body, sides) }
      }
    }

    leaves = part.of.map(number => group[number])
    prove leaves == spread(group, part.of)
    proof still_holds_together(group, joints, part.of, @joints())
    if @cut_between(leaves, level) is some(cut) { found.push(cut) }
  }

  prove every sides: List<Bool> {
    if sides.first() == false and is_wall(@body, @facing, level, sides) {
      any group in groups { spread(spread(group, part.of), @of) == sides }
    }
  } by {
    spec leaves = gathered(sides, @of, @areas.size)
    proof runs_between_slices(self, level, sides)
    prove shape.is_even_across(partings.colors_of(leaves), elsewhere)
    prove shape.follows(partings.colors_of(leaves), part.of)
    proof is_parting_of_groups(leaves, @joints(), part.of, part.count, joints)
    spec wanted = gathered(leaves, part.of, part.count)
    prove wanted.size == part.count and partings.is_parting(wanted, part.count, joints)
    prove groups.has(wanted)
  }

  found
}

// The wall between the slices that leave and those that stay, if both daughters are large enough.
fn Slices.cut_between(self, leaves: List<Bool>, level: Int) -> Cut? {
  spec sides = spread(leaves, @of)
  proved require leaves.size == @areas.size and holds_together(leaves, @joints())
  proved require every chord in @chords {
    chord.level == level or leaves[chord.slices.a] == leaves[chord.slices.b]
  }

  claim (result is not none) == is_wall(@body, @facing, level, sides)
  claim if result is some(cut) {
    cut.facing == @facing and cut.level == level and cut.parts(@body, sides) and cut.is_sound(@body)
  }

  proof still_holds_together(leaves, @joints(), @of, @body.links)

  var leaving = 0, staying = 0
  for slice, area in @areas {
    invariant leaving == @of.count(other => other < slice and leaves[other])
    invariant staying == @of.count(other => other < slice and not leaves[other])

    if leaves[slice] { leaving += area } else { staying += area }
  }

  prove leaving == sides.count(side => side) and staying == sides.count(side => not side)

  var severed = List<Link>()
  for at, chord in @chords {
    invariant severed.size == @chords[..at].sum(done => done.links_severed_by(leaves))
    invariant every link in severed {
      crosses(link, @body, @facing, level) and sides[link.a] != sides[link.b]
    }

    invariant every done in @chords[..at] {
      every link in done.severed { severed.has(link) or sides[link.a] == sides[link.b] }
    }

    if leaves[chord.slices.a] != leaves[chord.slices.b] { severed.extend(chord.severed) }
  }

  cut = Cut { facing: @facing, level, severed }
  if not cut.can_leave(leaving, staying) { return none }
  prove cut.parts(@body, sides)
  cut
}

// Whether daughters of these areas are large enough.
fn Cut.can_leave(self, first: Int, second: Int) -> Bool {
  // A slanting wall crosses more links than its length.
  length = @severed.size * facing_length / (@facing.x.abs() + @facing.y.abs())
  smaller = min(first, second)
  smaller >= max(smallest_daughter, length * least_depth)
    and smaller * most_lopsided >= first + second
}
