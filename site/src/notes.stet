// What the notebook says, as plain values that are taken from the world a few times a second.
import ./cell { Cell }
import ./dish
import ./patch { Protein }
import ./rhythm { Sample }
import ./stock { Amounts, Census }
import ./watch { Watch, warm_up }
import ./world { Division, World }

pub type Notes {
  pub readonly cell_count: Int = 0,
  pub readonly flasks: Amounts = dish.whole_stock,
  pub readonly is_full: Bool = false,
  pub readonly last_division: Division? = none,
  pub readonly chosen: CellNotes? = none,
}
  // The notebook never says to pour from an empty flask.
  claim if @chosen is some(page) {
    every protein: Protein { not page.says_to_pour(protein) or @flasks.of(protein) > 0 }
  }

pub fn Notes.new() -> Notes { Notes {} }

// `period` is in steps, and `bars` are the cuts that are parallel to the lowest, in order.
pub data CellNotes {
  id: Int,
  status: Status,
  counts: List<Count>,
  bars: List<Bar>,
  samples: List<Sample>,
  period: Int?,
}

pub spec fn CellNotes.says_to_pour(self, protein: Protein) -> Bool {
  @status is :lacking(proteins) and proteins.has(protein)
}

pub data Count { key protein: Protein, census: Census, supplied: Int }

// `percent` is of the whole lining's average.
pub data Bar { percent: Int, is_lowest: Bool }

pub type Status =
  | lacking(List<Protein>)
  | settling
  | uncuttable
  | measuring
  | no_clear_low(percent: Int)
  | holding(percent: Int)
  | dividing

pub fn notes_on(world: World, chosen: Int?) -> Notes {
  Notes {
    cell_count: world.dish.cells.size,
    flasks: world.dish.flasks,
    is_full: world.is_full(),
    last_division: world.last_division,
    chosen: if chosen is some(id) { notes_on_cell(world, id) } else { none },
  }
}

fn notes_on_cell(world: World, id: Int) -> CellNotes? {
  cell = try world.dish.cells.get(id)
  pulse = try world.bodies.get(id)?.rhythm
  CellNotes {
    id,
    status: status_of(cell),
    counts: Protein.all.map(protein => Count {
      protein,
      census: cell.stock.census(protein),
      supplied: cell.stock.supplied.of(protein),
    }),
    bars: if cell.watch is some(watch) { bars_of(watch) } else { [] },
    samples: pulse.samples,
    period: pulse.period(),
  }
}

fn status_of(cell: Cell) -> Status {
  lacking = Protein.all.filter(protein => cell.stock.supplied.of(protein) == 0)
  if not lacking.is_empty() { return :lacking(lacking) }
  if cell.wall is not none { return :dividing }
  watch = cell.watch else return :settling
  lowest = watch.lowest() else return :uncuttable
  if watch.readings <= warm_up { return :measuring }
  percent = percent_of(lowest.average, watch)
  if lowest.low_for == 0 { :no_clear_low(percent) } else { :holding(percent) }
}

fn bars_of(watch: Watch) -> List<Bar> {
  lowest = watch.lowest() else return []
  var bars = List<Bar>()
  for candidate in watch.candidates {
    if candidate.cut.facing != lowest.cut.facing { continue }
    bars.push(Bar {
      percent: percent_of(candidate.average, watch),
      is_lowest: candidate.cut == lowest.cut,
    })
  }

  bars
}

// If nothing has attached anywhere, every cut is as visited as the rest.
fn percent_of(average: Int, watch: Watch) -> Int {
  if watch.overall > 0 { average * 100 / watch.overall } else { 100 }
}

pub fn Status.sentence(self) -> Text {
  match self {
    :lacking(proteins) =>
      "It needs {proteins.map(protein => Text(protein.label)).join(" and ")}. Pour some in."
    :settling => "Settling, before it's measured."
    :uncuttable => "No cut leaves two daughters that are large enough. Draw on it to add more."
    :measuring => "Measuring where the waves go."
    :no_clear_low(percent) =>
      "No clear low: its best cut is at {percent}% of the average, so it waits."
    :holding(percent) =>
      "A clear low, at {percent}% of the average. It divides there if that holds."
    :dividing => "Dividing at its least visited cut."
  }
}
