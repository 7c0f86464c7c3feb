// The search for the walls that face one way. cuts.stet says what a wall has to be.
import ./cuts { Cut, band_of, crosses, has_all_walls, is_between, is_wall }
import ./partings { holds_together }
import ./shape { Link, Shape, Spot, pieces }

part proofs/slices

// A shape that's sliced by every wall of one facing. There are far fewer slices than spots, so it's
// quick to ask what a cut would leave.
pub type Slices {
  pub readonly facing: Spot,
  areas: List<Size>,
  chords: List<Chord>,
  pub readonly body: ProofOnly<Shape>,
  of: ProofOnly<List<Size>>,  // Which slice each spot is in.
}
  claim @of.size == @body.spots.size and is_grouping(@of, @areas.size, @body.links)
  claim every colors: List<Size> {
    if is_even_in_bands(colors, @body, @facing) { shape.follows(colors, @of) }
  }
  claim every leaves: List<Bool> {
    leaves.size != @areas.size
      or @chords.sum(chord => chord.links_severed_by(leaves))
        == @body.links.count(link => is_between(link, spread(leaves, @of)))
  }
  claim @facing.x.abs() <= 64 and @facing.y.abs() <= 64
  claim every slice, area in @areas { area == @of.count(other => other == slice) }
  claim every chord in @chords { chord.is_in(@body, @facing, @of) }
  claim every link in @body.links {
    @of[link.a] == @of[link.b] or any chord in @chords { chord.severed.has(link) }
  }

// Where two slices meet, from one edge of the cell to another.
data Chord { slices: Link, level: Int, severed: List<Link> }

pub fn Slices.new(body: Shape, facing: Spot) -> Slices {
  require facing.x.abs() <= 64 and facing.y.abs() <= 64
  claim identical(result.body, body) and result.facing == facing

  bands = body.spots.map(spot => band_of(spot, facing))
  slice = pieces(bands.size, body.links.filter(link => bands[link.a] == bands[link.b]))
  var chords = Map<(Link, Int), Chord>()
  for at, link in body.links {
    invariant every key, chord in chords {
      key == (chord.slices, chord.level) and chord.is_in(body, facing, slice.of)
    }

    invariant every done in body.links[..at] {
      max(done.a, done.b) < bands.size
        and (slice.of[done.a] == slice.of[done.b]
          or any _, chord in chords { chord.severed.has(done) })
    }

    invariant every leaves: List<Bool> {
      leaves.size != slice.count
        or chords.values().sum(chord => chord.links_severed_by(leaves))
          == body.links[..at].count(done => is_between(done, spread(leaves, slice.of)))
    }

    (a, b) = (slice.of[link.a], slice.of[link.b])
    if a == b { continue }
    slices = Link { a: min(a, b), b: max(a, b) }
    level = max(bands[link.a], bands[link.b])
    prove crosses(link, body, facing, level)
    chords.get_or_insert((slices, level), Chord { slices, level, severed: [] }).severed.push(link)
  }

  var areas = List.filled(slice.count, Size(0))
  for at, number in slice.of {
    invariant every k, area in areas { area == slice.of[..at].count(other => other == k) }

    areas[number] += 1
  }

  Slices {
    facing,
    areas,
    chords: chords.values(),
    body: proof_only(body),
    of: proof_only(slice.of),
  }
}

pub fn Slices.cuts(self) -> List<Cut> {
  claim every cut in result { cut.is_sound(@body) and cut.facing == @facing }
  claim every level: Int { has_all_walls(result, @body, @facing, level) }

  levels = Set.of(@chords.map(chord => chord.level)).into_list().sorted()
  var found = List<Cut>()
  for at, level in levels {
    invariant every cut in found { cut.is_sound(@body) and cut.facing == @facing }
    invariant every done in levels[..at] { has_all_walls(found, @body, @facing, done) }

    found.append(@cuts_at(level))
  }

  prove every level: Int {
    every sides: List<Bool> {
      if sides.first() == false and is_wall(@body, @facing, level, sides) { levels.has(level) }
    }
  } by {
    runs_between_slices(self, level, sides)
  }

  found
}

// Cuts all along one line, and tries each way to put the parts back together as two daughters.
fn Slices.cuts_at(self, level: Int) -> List<Cut> {
  claim every cut in result { cut.is_sound(@body) and cut.facing == @facing }
  claim has_all_walls(result, @body, @facing, level)

  on_line = @chords.filter(chord => chord.level == level)
  elsewhere = @chords.filter(chord => chord.level != level).map(chord => chord.slices)
  part = pieces(@areas.size, elsewhere)
  joints = on_line.map(chord => Link { a: part.of[chord.slices.a], b: part.of[chord.slices.b] })
  groups = partings.partings(part.count, joints)
  prove is_grouping(part.of, part.count, @joints())
  prove every chord in @chords {
    max(chord.slices.a, chord.slices.b) < @areas.size
      and if chord.level == level {
        any joint in joints { stands_for(joint, chord.slices, part.of) }
      } else {
        part.of[chord.slices.a] == part.of[chord.slices.b]
      }
  }

  var found = List<Cut>()
  for at, group in groups {
    invariant every cut in found { cut.is_sound(@body) and cut.facing == @facing }
    invariant every tried in groups[..at] {
      sides = spread(spread(tried, part.of), @of)
      if is_wall(@body, @facing, level, sides) {
        any cut in found { cut.level == level and cut.parts(@body, sides) }
      }
    }

    leaves = part.of.map(number => group[number])
    prove leaves == spread(group, part.of)
    proof still_holds_together(group, joints, part.of, @joints())
    if @cut_between(leaves, level) is some(cut) { found.push(cut) }
  }

  prove every sides: List<Bool> {
    if sides.first() == false and is_wall(@body, @facing, level, sides) {
      any group in groups { spread(spread(group, part.of), @of) == sides }
    }
  } by {
    spec leaves = gathered(sides, @of, @areas.size)
    proof runs_between_slices(self, level, sides)
    prove shape.is_even_across(partings.colors_of(leaves), elsewhere)
    prove shape.follows(partings.colors_of(leaves), part.of)
    proof is_parting_of_groups(leaves, @joints(), part.of, part.count, joints)
    spec wanted = gathered(leaves, part.of, part.count)
    prove wanted.size == part.count and partings.is_parting(wanted, part.count, joints)
    prove groups.has(wanted)
  }

  found
}

// The wall between the slices that leave and those that stay, if both daughters are large enough.
fn Slices.cut_between(self, leaves: List<Bool>, level: Int) -> Cut? {
  spec sides = spread(leaves, @of)
  proved require leaves.size == @areas.size and holds_together(leaves, @joints())
  proved require every chord in @chords {
    chord.level == level or leaves[chord.slices.a] == leaves[chord.slices.b]
  }

  claim (result is not none) == is_wall(@body, @facing, level, sides)
  claim if result is some(cut) {
    cut.facing == @facing and cut.level == level and cut.parts(@body, sides) and cut.is_sound(@body)
  }

  proof still_holds_together(leaves, @joints(), @of, @body.links)

  var leaving = 0, staying = 0
  for slice, area in @areas {
    invariant leaving == @of.count(other => other < slice and leaves[other])
    invariant staying == @of.count(other => other < slice and not leaves[other])

    if leaves[slice] { leaving += area } else { staying += area }
  }

  prove leaving == sides.count(side => side) and staying == sides.count(side => not side)

  var severed = List<Link>()
  for at, chord in @chords {
    invariant severed.size == @chords[..at].sum(done => done.links_severed_by(leaves))
    invariant every link in severed {
      crosses(link, @body, @facing, level) and sides[link.a] != sides[link.b]
    }

    invariant every done in @chords[..at] {
      every link in done.severed { severed.has(link) or sides[link.a] == sides[link.b] }
    }

    if leaves[chord.slices.a] != leaves[chord.slices.b] { severed.extend(chord.severed) }
  }

  cut = Cut { facing: @facing, level, severed }
  if not cut.can_leave(leaving, staying) { return none }
  prove cut.parts(@body, sides)
  cut
}
