// What the notebook says, as plain values that are taken from the world a few times a second.
import ./cell { Cell, reading_interval }
import ./dish
import ./hand { Hand }
import ./patch { Protein }
import ./record { Row }
import ./rhythm { Rhythm, Sample, most_samples }
import ./stock { Amounts, Census }
import ./watch { Watch, warm_up }
import ./world { Division, Growth, Refusal, World, steps_a_second, ticks_a_step }

// A protein is too scarce under this percentage of the usual dose.
const scarce_percent = 60

const steps_a_reading = reading_interval / ticks_a_step

// A pattern that has given no clear low in this many readings may never give one.
const long_measuring = 40 * steps_a_second / steps_a_reading

pub type Notes {
  pub readonly cell_count: Int = 0,
  pub readonly flasks: Amounts = dish.whole_stock,
  pub readonly is_full: Bool = false,
  pub readonly last_division: Division? = none,
  pub readonly record: List<Row> = [],
  pub readonly chosen: CellNotes? = none,
}
  // The notebook never says to pour from an empty flask.
  claim if @chosen is some(page) {
    every protein: Protein { not page.says_to_pour(protein) or @flasks.of(protein) > 0 }
  }
  // When it blames the flasks for a cell that can't grow, it names just those that are short.
  claim if @chosen?.progress is some(:short_of(named)) {
    named.has(:min_d) == (@flasks.min_d < 1000) and named.has(:min_e) == (@flasks.min_e < 800)
  }

pub fn Notes.new() -> Notes { Notes {} }

// `bars` are the cuts that are parallel to the lowest, in order.
pub data CellNotes {
  id: Int,
  patches: Int,
  generation: Int,
  mother: Int?,
  status: Status,
  progress: Progress?,
  stalemate: Stalemate?,
  counts: List<Count>,
  bars: List<Bar>,
  samples: List<Sample>,
  beat: Beat,
}

pub spec fn CellNotes.says_to_pour(self, protein: Protein) -> Bool {
  (@status is :lacking(lack) and lack.to_pour.has(protein))
    or (@stalemate is some(stalemate) and stalemate.to_pour.has(protein))
}

// `percent` is of the usual dose for the cell's area.
pub data Count { key protein: Protein, census: Census, supplied: Int, percent: Int }

// `percent` is of the whole lining's average.
pub data Bar { percent: Int, is_lowest: Bool }

// A rhythm that has gone on for long with no clear low. Pouring in any of `to_pour` may change it.
pub data Stalemate { to_pour: List<Protein> }

// What's been heard at a cell's tip.
pub type Beat = listening | period(steps: Int) | no_rhythm(scarce: List<Protein>)

// The proteins that a cell has none of, by what can be done about each.
pub data Lack { coming: List<Protein>, to_pour: List<Protein>, run_out: List<Protein> }

pub type Status =
  | lacking(Lack)
  | settling
  | uncuttable
  | measuring
  | no_clear_low(percent: Int)
  | holding(percent: Int)
  | dividing

// What there is to say about a cell's growing.
pub type Progress = switched_off | resting | growing | no_room | short_of(flasks: List<Protein>)

pub fn notes_on(world: World, hand: Hand, chosen: Int?) -> Notes {
  Notes {
    cell_count: world.dish.cells.size,
    flasks: world.dish.flasks,
    is_full: world.is_full(),
    last_division: world.last_division,
    record: world.dish.record,
    chosen: if chosen is some(id) { notes_on_cell(world, hand, id) } else { none },
  }
}

fn notes_on_cell(world: World, hand: Hand, id: Int) -> CellNotes? {
  cell = try world.dish.cells.get(id)
  pulse = try world.bodies.get(id)?.rhythm
  due = Protein.all.filter(protein => world.will_fill(id, protein) or hand.will_fill(world, id))
  counts = Protein.all.map(protein => count_of(cell, protein))
  beat = beat_of(pulse, counts)
  status = status_of(cell, world.dish.flasks, due)
  CellNotes {
    id,
    patches: cell.shape.spots.size,
    generation: cell.generation,
    mother: record.mother_of(id, world.dish.record),
    status,
    progress: progress_of(cell, status, world.growth_of(id, hand.drawn_on())),
    stalemate: stalemate_of(cell, beat, world.dish.flasks),
    counts,
    bars: if cell.watch is some(watch) { bars_of(watch) } else { [] },
    samples: pulse.samples,
    beat,
  }
}

fn count_of(cell: Cell, protein: Protein) -> Count {
  // The percentage is rounded down.
  spec usual = cell.shape.spots.size * (if protein == :min_d { 1000 } else { 800 })
  claim result.protein == protein and result.supplied == cell.stock.supplied.of(protein)
  claim result.percent * usual <= result.supplied * 100 < (result.percent + 1) * usual

  supplied = cell.stock.supplied.of(protein)
  percent = supplied * 100 / (cell.shape.spots.size * dish.usual_dose.of(protein))
  Count { protein, census: cell.stock.census(protein), supplied, percent }
}

// It listens for as long as a rhythm's record goes back, which is 15 seconds.
fn beat_of(pulse: Rhythm, counts: [Count]) -> Beat {
  if pulse.period() is some(steps) { return :period(steps) }
  if pulse.heard_with_both < most_samples { return :listening }
  :no_rhythm(counts.filter(count => count.percent < scarce_percent).map(count => count.protein))
}

// `due` are the proteins that the cell is about to be filled with, if their flasks have any.
fn status_of(cell: Cell, flasks: Amounts, due: [Protein]) -> Status {
  if not cell.stock.has_both_proteins() { return :lacking(lack_of(cell, flasks, due)) }
  if cell.wall is not none { return :dividing }
  watch = cell.watch else return :settling
  lowest = watch.lowest() else return :uncuttable
  if watch.readings <= warm_up { return :measuring }
  percent = percent_of(lowest.average, watch)
  if lowest.low_for == 0 { :no_clear_low(percent) } else { :holding(percent) }
}

fn progress_of(cell: Cell, status: Status, growth: Growth?) -> Progress? {
  match growth {
    none => if status == :uncuttable and cell.is_young() { :switched_off } else { none }
    some(:resting) => :resting
    some(:growing(_)) => :growing
    some(:short_of(flasks)) => :short_of(flasks)

    // A cell that's pushing for room is blocked between one patch and the next. It has only stopped
    // once it has settled, or the words would flicker.
    some(:no_room) => if cell.has_grown and status == :settling { :growing } else { :no_room }
  }
}

fn lack_of(cell: Cell, flasks: Amounts, due: [Protein]) -> Lack {
  lacking = Protein.all.filter(protein => cell.stock.supplied.of(protein) == 0)
  Lack {
    coming: lacking.filter(protein => flasks.of(protein) > 0 and due.has(protein)),
    to_pour: lacking.filter(protein => flasks.of(protein) > 0 and not due.has(protein)),
    run_out: lacking.filter(protein => flasks.of(protein) == 0),
  }
}

fn stalemate_of(cell: Cell, beat: Beat, flasks: Amounts) -> Stalemate? {
  :period(period) = beat else return none
  watch = try cell.watch
  lowest = try watch.lowest()
  if cell.wall is not none or watch.readings < long_measuring { return none }

  // The averages rise and fall with the waves, so a cut may dip under the mark once in each beat.
  // That's part of the pattern, and advice that came and went with it couldn't be read.
  if lowest.low_for * steps_a_reading >= period { return none }
  Stalemate { to_pour: Protein.all.filter(protein => flasks.of(protein) > 0) }
}

fn bars_of(watch: Watch) -> List<Bar> {
  lowest = watch.lowest() else return []
  var bars = List<Bar>()
  for candidate in watch.candidates {
    if candidate.cut.facing != lowest.cut.facing { continue }
    bars.push(Bar {
      percent: percent_of(candidate.average, watch),
      is_lowest: candidate.cut == lowest.cut,
    })
  }

  bars
}

// If nothing has attached anywhere, every cut is as visited as the rest.
fn percent_of(average: Int, watch: Watch) -> Int {
  if watch.overall > 0 { average * 100 / watch.overall } else { 100 }
}

pub fn CellNotes.lineage(self) -> Text {
  origin = if @mother is some(mother) { "from cell {mother}" } else { "with no mother" }
  "{@patches.with_commas()} patches, generation {@generation}, {origin}"
}

pub fn CellNotes.sentence(self) -> Text {
  (hindrance, remedy) = match @progress else return @status.sentence() {
    :switched_off =>
      return "It's too small to divide. Switch on “Cells grow”, or draw on it to add more."
    :resting => return "Resting, before it grows."
    :growing => return "Growing. It's measured once it stops."
    :no_room => ("It has no room to grow.", "Rinsing another cell makes some.")
    :short_of([one]) =>
      ("It can't grow, because the {one.label} flask is short.", "Rinsing a cell refills it.")
    :short_of(_) =>
      ("It can't grow, because both flasks are short.", "Rinsing a cell refills them.")
  }

  // One that's large enough is measured meanwhile, and may divide.
  if @status is :settling | :uncuttable {
    "{hindrance} {remedy}"
  } else {
    "{hindrance} {@status.sentence()}"
  }
}

pub fn Status.sentence(self) -> Text {
  match self {
    :lacking(lack) => lack.advice()
    :settling => "Settling, before it's measured."
    :uncuttable => "No cut leaves two daughters that are large enough. Draw on it to add more."
    :measuring => "Measuring where the waves go."
    :no_clear_low(percent) =>
      "No clear low: its best cut is at {percent}% of the average, so it waits."
    :holding(percent) =>
      "A clear low, at {percent}% of the average. It divides there if that holds."
    :dividing => "Dividing at its least visited cut."
  }
}

pub fn Stalemate.advice(self) -> Text {
  remedy = match @to_pour {
    [] => "Drawing on it"
    [one] => "Pouring {one.label} near one end, or drawing on it,"
    else => "Pouring near one end, or drawing on it,"
  }

  "No low has held so far, and such a pattern can last. {remedy} may change it."
}

pub fn Beat.sentence(self) -> Text {
  match self {
    :listening => "Listening at its tip for a rhythm."
    :period(steps) =>
      "Its tip lights up every {(F64(steps) / F64(steps_a_second)).to_fixed(1)} seconds."
    :no_rhythm([]) => "It has no rhythm."
    :no_rhythm([one]) => "It has no rhythm. {one.label} is too scarce."
    :no_rhythm(both) => "It has no rhythm. {names_of(both)} are too scarce."
  }
}

// These don't advise a rinse, since that would take the place of the one that's to be undone.
pub fn sentence_on(refusal: Refusal) -> Text {
  reason = match refusal {
    :short_of(flasks) => "too much of its {names_of(flasks)} has gone to other cells"
    :dish_full => "the dish is now too full to hold it"
    :place_taken => "another cell has taken its place, and can't be nudged aside"
  }

  "The cell can't come back, because {reason}."
}

fn Lack.advice(self) -> Text {
  var parts = List<Text>()
  if not @coming.is_empty() {
    parts.push("It's about to be filled with {names_of(@coming)}.")
  }

  if not @to_pour.is_empty() { parts.push("It needs {names_of(@to_pour)}. Pour some in.") }
  match @run_out {
    [] => {}
    [one] => parts.push(
      "It has no {one.label}, and the {one.label} flask is empty. Rinsing a cell refills it."
    )
    else => parts.push("It has no protein, and both flasks are empty. Rinsing a cell refills them.")
  }

  parts.join(" ")
}

fn names_of(proteins: [Protein]) -> Text {
  proteins.map(protein => Text(protein.label)).join(" and ")
}
