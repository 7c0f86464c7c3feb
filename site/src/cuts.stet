// The places where a cell could divide. A candidate is a straight wall that leaves exactly two
// daughters, each in one piece and large enough to live. In a ring it has to cross twice, and in a
// window frame three times.
import ./partings { partings }
import ./shape { Link, Shape, Spot, pieces }

// These are in patches. A daughter's depth is her area over the length of her new wall, and the
// limit on it rules out slivers.
pub const smallest_mother = 380
pub const smallest_daughter = 140
const least_depth = 9

// A mother is at most this many times the size of either daughter, so she can't just shed her tips.
const most_lopsided = 5

// The directions that walls face, 15 degrees apart. Each is `facing_length` long.
pub const facings: [Spot; 12] = [
  Spot { x: 64, y: 0 },
  Spot { x: 62, y: 17 },
  Spot { x: 55, y: 32 },
  Spot { x: 45, y: 45 },
  Spot { x: 32, y: 55 },
  Spot { x: 17, y: 62 },
  Spot { x: 0, y: 64 },
  Spot { x: -17, y: 62 },
  Spot { x: -32, y: 55 },
  Spot { x: -45, y: 45 },
  Spot { x: -55, y: 32 },
  Spot { x: -62, y: 17 },
]

const facing_length = 64

// Parallel walls are a patch and a half apart, so the band between two is never broken up by the
// lattice's corners.
const band_width = 96

// A wall runs between band `level` and the one before it. `severed` are the links that cross it.
// With none, its average would be 0, and it would pass for the lowest.
pub data Cut { facing: Spot, level: Int, severed: List<Link> } where not severed.is_empty()

pub fn band_of(spot: Spot, facing: Spot) -> Int {
  (spot.x * facing.x + spot.y * facing.y).floor_div(band_width)
}

// For each spot, whether it goes to the same daughter as the first spot does.
pub fn Cut.sides(self, body: Shape) -> List<Bool> {
  claim result.size == body.spots.size

  // Neighbors are only ever parted by the wall.
  claim every link in body.links { @severed.has(link) or result[link.a] == result[link.b] }

  severed = Set.of(@severed)
  daughters = pieces(body.spots.size, body.links.filter(link => not severed.has(link)))
  List.filled_by(body.spots.size, at => daughters.of[at] == 0)
}

pub fn candidates(body: Shape) -> List<Cut> {
  if body.spots.size < smallest_mother { return [] }
  facings.flat_map(facing => Slices(body, facing).cuts())
}

// A shape that's sliced by every wall of one facing. There are far fewer slices than spots, so it's
// quick to ask what a cut would leave.
type Slices { facing: Spot, areas: List<Size>, chords: List<Chord> }

// Where two slices meet, from one edge of the cell to another.
data Chord { slices: Link, level: Int, severed: List<Link> }

fn Slices.new(body: Shape, facing: Spot) -> Slices {
  bands = body.spots.map(spot => band_of(spot, facing))
  slice = pieces(bands.size, body.links.filter(link => bands[link.a] == bands[link.b]))
  var chords = Map<Link, Chord>()
  for link in body.links {
    (a, b) = (slice.of[link.a], slice.of[link.b])
    if a == b { continue }
    slices = Link { a: min(a, b), b: max(a, b) }
    level = max(bands[link.a], bands[link.b])
    chords.get_or_insert(slices, Chord { slices, level, severed: [] }).severed.push(link)
  }

  var areas = List.filled(slice.count, Size(0))
  for number in slice.of { areas[number] += 1 }

  Slices { facing, areas, chords: chords.values() }
}

fn Slices.cuts(self) -> List<Cut> {
  levels = Set.of(@chords.map(chord => chord.level)).into_list()
  levels.sorted().flat_map(level => @cuts_at(level))
}

// Cuts all along one line, and tries each way to put the parts back together as two daughters.
fn Slices.cuts_at(self, level: Int) -> List<Cut> {
  var on_line = List<Chord>(), elsewhere = List<Link>()
  for chord in @chords {
    if chord.level == level { on_line.push(chord) } else { elsewhere.push(chord.slices) }
  }

  part = pieces(@areas.size, elsewhere)
  joints = on_line.map(chord => Link { a: part.of[chord.slices.a], b: part.of[chord.slices.b] })
  partings(part.count, joints).filter_map(leaves => {
    var daughters = [0, 0], severed = List<Link>()
    for slice, area in @areas { daughters[Int(leaves[part.of[slice]])] += area }

    for at, joint in joints {
      if leaves[joint.a] != leaves[joint.b] { severed.extend(on_line[at].severed) }
    }

    cut = Cut { facing: @facing, level, severed }
    if cut.can_leave(daughters[0], daughters[1]) { cut } else { none }
  })
}

// Whether daughters of these areas are large enough.
fn Cut.can_leave(self, first: Int, second: Int) -> Bool {
  // A slanting wall crosses more links than its length.
  length = @severed.size * facing_length / (@facing.x.abs() + @facing.y.abs())
  smaller = min(first, second)
  smaller >= max(smallest_daughter, length * least_depth)
    and smaller * most_lopsided >= first + second
}
