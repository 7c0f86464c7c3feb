// All the protein in one cell. Other modules can only change a Stock through these methods, so its
// rule holds whatever they do.
import ./patch { Luck, Patch, Protein, mingle, next_luck }
import ./shape { Link }

// A number of molecules of each protein.
pub data Amounts { min_d: Size = 0, min_e: Size = 0 }

pub fn Amounts.of(self, protein: Protein) -> Size {
  if protein == :min_d { @min_d } else { @min_e }
}

pub fn Amounts.only(protein: Protein, count: Size) -> Amounts {
  if protein == :min_d { Amounts { min_d: count } } else { Amounts { min_e: count } }
}

pub type Stock { pub readonly patches: List<Patch>, pub readonly supplied: Amounts, luck: Luck = 0 }
  claim @patches.sum(patch => patch.total(:min_d)) == @supplied.min_d
  claim @patches.sum(patch => patch.total(:min_e)) == @supplied.min_e

pub fn Stock.empty(size: Size) -> Stock {
  claim result.supplied == Amounts {} and result.patches.size == size

  Stock.holding(List.filled(size, Patch {}))
}

fn Stock.holding(take patches: List<Patch>) -> Stock {
  supplied = Amounts {
    min_d: patches.sum(patch => patch.total(:min_d)),
    min_e: patches.sum(patch => patch.total(:min_e)),
  }

  Stock { patches, supplied }
}

pub fn Stock.has_both_proteins(self) -> Bool { @supplied.min_d > 0 and @supplied.min_e > 0 }

// Where the molecules of one protein are at the moment.
pub data Census { free: Int = 0, attached: Int = 0 }

// Each protein's free and attached counts always sum to the amount supplied.
pub fn Stock.census(self, protein: Protein) -> Census {
  claim result.free == @patches.sum(patch => patch.free(protein))
  claim result.attached == @patches.sum(patch => patch.attached(protein))
  claim result.free + result.attached == @supplied.of(protein)

  var census = Census {}
  for patch in @patches {
    census.free += patch.free(protein)
    census.attached += patch.attached(protein)
  }

  census
}

// What's poured in starts out free.
pub fn Stock.pour(edit self, at: Size, amounts: Amounts) {
  claim @supplied.min_d == old @supplied.min_d + amounts.min_d
  claim @supplied.min_e == old @supplied.min_e + amounts.min_e
  claim is_poured(@patches, old @patches, at, amounts)

  @patches[at].ready += amounts.min_d
  @patches[at].folded += amounts.min_e
  @supplied.min_d += amounts.min_d
  @supplied.min_e += amounts.min_e
}

// The patch at `at` has that much more of each protein free, and nothing else has changed.
pub spec fn is_poured(patches: [Patch], before: [Patch], at: Size, amounts: Amounts) -> Bool {
  patches.size == before.size and every k, patch in before {
    (ready, folded) = (patches[k].ready, patches[k].folded)
    added = if k == at { amounts } else { Amounts {} }
    patches[k] == Patch { ..patch, ready, folded }
      and ready == patch.ready + added.min_d
      and folded == patch.folded + added.min_e
  }
}

pub fn Stock.add_empty_patches(edit self, count: Size) {
  claim @supplied == old @supplied and @patches.size == old @patches.size + count
  claim @patches[..old @patches.size] == old @patches

  @patches.grow_by(count, Patch {})
}

// Every patch reacts, and then trades molecules with its neighbors.
pub fn Stock.tick(edit self, links: [Link]) {
  claim @supplied == old @supplied and @patches.size == old @patches.size

  // Without this shuffle, a patch would get the same luck on every tick in cells of some sizes.
  @luck = (@luck * 25_173 + 13_849) % 65_536
  var luck = @luck
  for edit patch in @patches {
    luck = next_luck(luck)
    patch.react(luck)
  }

  for link in links {
    luck = next_luck(luck)
    @patches.edit_two(link.a, link.b, (edit a, edit b) => mingle(edit a, edit b, luck))
  }
}

// Gives each patch, with all that's in it, to the first stock or the second.
pub fn Stock.split(self, is_first: [Bool]) -> (Stock, Stock) {
  require is_first.size == @patches.size
  claim result.0.supplied.min_d + result.1.supplied.min_d == @supplied.min_d
  claim result.0.supplied.min_e + result.1.supplied.min_e == @supplied.min_e
  claim result.0.patches == those_on(@patches, is_first, true)
  claim result.1.patches == those_on(@patches, is_first, false)

  var first = List<Patch>(), second = List<Patch>()
  for at, patch in @patches {
    invariant total_in(first, :min_d) + total_in(second, :min_d) == total_in(@patches[..at], :min_d)
    invariant total_in(first, :min_e) + total_in(second, :min_e) == total_in(@patches[..at], :min_e)

    if is_first[at] { first.push(patch) } else { second.push(patch) }
  }

  (Stock.holding(first), Stock.holding(second))
}

// The items that are on one side, in order.
pub spec fn those_on<T: Copy>(items: [T], sides: [Bool], side: Bool) -> [T] {
  if items.is_empty() or sides.size < items.size { return [] }
  last = items.size - 1
  those_on(items[..last], sides, side) + (if sides[last] == side { [items[last]] } else { [] })
}

spec fn total_in(patches: [Patch], protein: Protein) -> Int {
  patches.sum(patch => patch.total(protein))
}
