// The chemistry of one small square of a cell. A cell lies flat, so every patch has both some
// interior and some lining. Molecules are counted in whole numbers, and only ever move from one
// count to another.

// MinD sticks where MinD has stuck, and MinE pries it loose.
pub table Protein | label: Str {
  min_d           | "MinD"
  min_e           | "MinE"
}

pub data Patch {
  ready: Size = 0,   // Free MinD that can stick.
  spent: Size = 0,   // Free MinD that was pried loose, and has to recharge first.
  keen: Size = 0,    // Free MinE that has just let go, and quickly grabs again.
  folded: Size = 0,  // Free MinE that has curled up, and seldom grabs.
  stuck: Size = 0,   // MinD alone on the lining.
  pairs: Size = 0,   // MinD on the lining with a MinE holding on. Each pair is one of both.
}

pub fn Patch.free(self, protein: Protein) -> Int {
  if protein == :min_d { @ready + @spent } else { @keen + @folded }
}

pub fn Patch.attached(self, protein: Protein) -> Int {
  if protein == :min_d { @stuck + @pairs } else { @pairs }
}

pub fn Patch.total(self, protein: Protein) -> Int { @free(protein) + @attached(protein) }

// A chance is out of 65,536, and applies to each molecule on each tick. These were tuned so that a
// rod 30 patches long sloshes from end to end, and keeps doing so on a third more or less of
// either.
const certain = 65_536
pub type Chance = Int where 0 <= it <= certain

const sticks_unaided = 10
const sticks_per_stuck = 7
const keen_grabs_per_stuck = 98
const stuck_per_folded_grab = 21
const lets_go = 1770
const recharges = 750
const folds = 510
const swims = 28_800
const creeps = 2400

// A number that decides which way fractions of a molecule are rounded.
pub type Luck = Int where 0 <= it < certain

// This stride is the golden ratio's share of the range, so successive values are spread evenly.
pub fn next_luck(luck: Luck) -> Luck { (luck + 40_503) % certain }

// How many of `count` take a chance. Always rounding down would freeze the small counts that new
// waves grow from.
fn portion(count: Size, chance: Chance, luck: Luck) -> Size {
  claim result <= count

  (count * chance + luck) / certain
}

pub fn Patch.react(edit self, luck: Luck) {
  claim @total(:min_d) == old @total(:min_d) and @total(:min_e) == old @total(:min_e)

  sticking = portion(@ready, min(sticks_unaided + @stuck * sticks_per_stuck, certain), luck)
  recharging = portion(@spent, recharges, luck)
  parting = portion(@pairs, lets_go, luck)

  // No more MinE can grab than there is MinD to hold on to.
  keen_chance = min(@stuck * keen_grabs_per_stuck, certain)
  folded_chance = min(@stuck / stuck_per_folded_grab, certain)
  keen_grabs = min(portion(@keen, keen_chance, luck), @stuck)
  folded_grabs = min(portion(@folded, folded_chance, luck), @stuck - keen_grabs)
  folding = portion(@keen - keen_grabs, folds, luck)

  @ready += recharging - sticking
  @spent += parting - recharging
  @keen += parting - keen_grabs - folding
  @folded += folding - folded_grabs
  @stuck += sticking - keen_grabs - folded_grabs
  @pairs += keen_grabs + folded_grabs - parting
}

// Lets molecules wander between two neighbors: quickly through the interior, and slowly along the
// lining.
pub fn mingle(edit a: Patch, edit b: Patch, luck: Luck) {
  claim a.total(:min_d) + b.total(:min_d) == old (a.total(:min_d) + b.total(:min_d))
  claim a.total(:min_e) + b.total(:min_e) == old (a.total(:min_e) + b.total(:min_e))

  level(edit a.ready, edit b.ready, swims, luck)
  level(edit a.spent, edit b.spent, swims, luck)
  level(edit a.keen, edit b.keen, swims, luck)
  level(edit a.folded, edit b.folded, swims, luck)
  level(edit a.stuck, edit b.stuck, creeps, luck)
  level(edit a.pairs, edit b.pairs, creeps, luck)
}

inline fn level(edit a: Size, edit b: Size, chance: Chance, luck: Luck) {
  claim a + b == old (a + b)

  flow = ((a - b) * chance + luck).floor_div(certain)
  a -= flow
  b += flow
}
