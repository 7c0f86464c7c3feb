import shading { vec2 }
import ./body { Pose }
import ./cuts
import ./figure
import ./hand { Hand }
import ./shape
import ./specimens
import ./world_helpers {
  begin_drag, drag, hold, place_cell, rod_path, run, run_steps, with_drawn_rod, with_placed_rod,
  with_slide,
}

// A rod that's placed along a path of this length, from the dish's middle.
fn with_rod_of(length: F32) -> World { with_placed_rod(path: [vec2(0, 0), vec2(length, 0)]) }

fn page_of(world: World, id: Int, hand: Hand = Hand()) -> CellNotes {
  notes_on(world, hand, id).chosen else panic("it has no notes")
}

const any_proteins: List<List<Protein>> = [[], [:min_d], [:min_e], [:min_d, :min_e]]

// Empties these flasks into a small cell, out of the way.
fn use_up(edit world: World, proteins: [Protein]) {
  id = world.add(figure.disc(vec2(0, 0), 3), Pose { at: vec2(50, 35) })
  for protein in proteins { world.fill(id, 0, Amounts.only(protein, 99_000_000)) }

  world.step()
}

// What a reader would pour: the proteins that are named with the word, or else just before it. If
// none is named, that could be either.
fn told_to_pour(words: Str) -> List<Protein> {
  sentences = words.split('.').list()
  at = sentences.find_where(sentence => sentence.lower_ascii().contains("pour")) else return []
  for sentence in reverse sentences[max(at - 1, 0)..=at] {
    named = Protein.all.filter(protein => sentence.contains(protein.label))
    if not named.is_empty() { return named }
  }

  Protein.all
}

// Ways to come by a cell that has no protein yet.
type Making = drawn | added_to | only_touched | beside_another | on_a_slide

// The hand is still pressed, if it was used.
fn make(edit world: World, making: Making, fills: Bool) -> Hand {
  var hand = Hand()
  hand.fills = fills
  if making == :drawn { return begin_drag(edit world, rod_path(), fills: fills) }
  if making == :on_a_slide {
    // A slide is a dish of its own, so its cell is put in this one, whose flasks may be empty.
    place_cell(edit world, specimens.specimens_on(:starfish)[0].spots)
    return hand
  }

  drag(edit world, rod_path(), fills: false)
  hand.press(edit world, vec2(0, if making == :beside_another { -30 } else { 0 }))
  if making == :added_to { hand.move_to(edit world, vec2(0, 15)) }
  hand.work(edit world)
  hand
}

fn percents_of(page: CellNotes) -> List<Int> { page.counts.map(count => count.percent) }

// It beats from the middle to both ends.
fn with_rod_filled_at_its_middle() -> World {
  var world = with_drawn_rod(fills: false)
  hold(edit world, :pour_min_d, vec2(0, 0), 150)
  hold(edit world, :pour_min_e, vec2(0, 0), 120)
  world
}

fn readings_of(world: World) -> Int { world.dish.cells.get(1)?.watch?.readings else 0 }

test "a rod goes through each stage in turn" {
  var world = with_rod_of(24), seen = List<Text>()
  while notes_on(world, Hand(), 1).chosen is some(rod) {
    word = rod.status.sentence().first_bytes(7)
    if seen.last() != word { seen.push(word) }
    run_steps(edit world, 10)
  }

  expect seen == ["It's ab", "Settlin", "Measuri", "A clear", "Dividin"]
}

test "a rod's bars dip below the mark at its middle" {
  var world = with_rod_of(24)
  run_steps(edit world, 800)
  rod = notes_on(world, Hand(), 1).chosen else panic("it's gone")
  lowest = rod.bars.find_where(bar => bar.is_lowest) else panic("none is lowest")
  expect (2 * lowest + 1 - rod.bars.size).abs() <= 2 and rod.bars.count(bar => bar.is_lowest) == 1
  expect rod.status == :holding(rod.bars[lowest].percent)
  expect rod.bars[lowest].percent < 80 < rod.bars[0].percent
}

test "a short rod can't be cut, and a flooded one has no clear low" {
  var short = with_rod_of(10), flooded = with_rod_of(24)
  flooded.fill(1, 0, Amounts { min_e: 9000 })
  for _ in 0..1500 {
    short.step()
    flooded.step()
  }

  expect notes_on(short, Hand(), 1).chosen?.status == :uncuttable
  expect notes_on(flooded, Hand(), 1).chosen?.status is some(:no_clear_low(90..=100))
}

test "the notes give each protein's own counts, and each daughter's own share" {
  var world = with_rod_of(24)
  while world.last_division is none and world.steps < 2400 { world.step() }
  shares = notes_on(world, Hand(), none).last_division?.shares else panic("it didn't divide")
  expect shares.0 != shares.1
  for (id, share) in [(2, shares.0), (3, shares.1)] {
    patches = world.dish.cells.get(id)?.stock.patches else panic("it's gone")
    counts = notes_on(world, Hand(), id).chosen?.counts else panic("it has no notes")
    [min_d, min_e] = counts else panic("a count is missing")
    expect min_d.supplied == share.min_d and min_e.supplied == share.min_e
    expect min_d.census.free == patches.sum(one => one.ready + one.spent)
    expect min_d.census.attached == patches.sum(one => one.stuck + one.pairs)
    expect min_e.census.free == patches.sum(one => one.keen + one.folded)
    expect min_e.census.attached == patches.sum(one => one.pairs)
  }
}

test "a bar is its cut's average as a percentage of the whole lining's" {
  cut = cuts.Cut { facing: cuts.facings[0], level: 0, severed: [shape.Link { a: 0, b: 1 }] }
  var measured = Watch([cut], 4)
  measured.read([700, 880, 1210, 1210].map(stuck => patch.Patch { stuck }))
  expect bars_of(measured) == [Bar { percent: 79, is_lowest: true }]
}

test "a cell that lacks MinE is told that its flask is empty, until a rinse refills it" {
  set_time_limit(2m)
  var world = World()
  _ = world.add(figure.stroke([vec2(-50, -30), vec2(50, -30)], 6.8), Pose {})
  while world.dish.flasks.min_e > 0 { hold(edit world, :pour_min_e, vec2(0, -30), 60) }
  drag(edit world, rod_path())
  run(edit world, 2s)
  expect percents_of(page_of(world, 2)) == [100, 0]
  expect page_of(world, 2).status.sentence()
    == "It has no MinE, and the MinE flask is empty. Rinsing a cell refills it."

  world.rinse(1)
  expect page_of(world, 2).status.sentence() == "It needs MinE. Pour some in."
}

test "whatever a cell lacks and whichever flasks are empty, it's told what will work" {
  (held, empty) = (any_proteins[each(0..4)], any_proteins[each(0..4)])
  var world = with_drawn_rod(fills: false)
  for protein in held {
    hold(edit world, if protein == :min_d { :pour_min_d } else { :pour_min_e }, vec2(0, 0), 1)
  }

  use_up(edit world, empty)
  words = page_of(world, 1).status.sentence()
  lacking = Protein.all.filter(protein => not held.has(protein))
  expect told_to_pour(words) == lacking.filter(protein => not empty.has(protein))
  expect words.contains("Rinsing a cell refills") == lacking.any(protein => empty.has(protein))
}

test "a rod that's drawn while paused is about to be filled, and so is a new slide's cell" {
  world = if each(false, true) { with_slide(:starfish) } else { with_drawn_rod() }
  expect page_of(world, 1).status.sentence() == "It's about to be filled with MinD and MinE."
}

test "the notebook says that a cell's about to be filled just if it is, and never to pour too" {
  set_time_limit(2m)
  var world = World()
  empty = any_proteins[each(0..4)]
  use_up(edit world, empty)
  var hand = make(edit world, each(Making.all), each(false, true))
  if each(false, true) { hand.release(edit world) }
  words = page_of(world, 2, hand).status.sentence()

  // What it gets when the student lets go, and only waits.
  hand.release(edit world)
  world.step()
  got = world.dish.cells.get(2)?.stock.supplied else panic("it's gone")
  coming = Protein.all.filter(protein => got.of(protein) > 0)
  promise = words.split('.').list().first_where(part => part.contains("about to be filled")) else ""
  expect Protein.all.filter(protein => promise.contains(protein.label)) == coming
  expect told_to_pour(words)
    == Protein.all.filter(one => not coming.has(one) and not empty.has(one))
  expect words.contains("Rinsing a cell refills") == not empty.is_empty()
}

test "a percentage is of the usual dose for the cell's area, and is rounded down" {
  (dose, percents) = each(
    (Amounts { min_d: 1000, min_e: 800 }, (100, 100)),
    (Amounts { min_d: 999, min_e: 7 }, (99, 0)),
    (Amounts { min_d: 1600, min_e: 480 }, (160, 60)),
  )

  var world = World()
  world.fill(world.add(figure.disc(vec2(0, 0), each(5, 9)), Pose {}), 0, dose)
  run(edit world, 1s)
  expect percents_of(page_of(world, 1)) == [percents.0, percents.1]
}

test "a rod with a trace of MinE has no rhythm for want of it, and divides all the same" {
  var world = with_drawn_rod(fills: false)
  hold(edit world, :pour_min_d, vec2(-12, 0), 180)
  hold(edit world, :pour_min_e, vec2(12, 0), 0)
  run(edit world, 17s)
  expect percents_of(page_of(world, 1))[1] < 5
  expect page_of(world, 1).beat.sentence() == "It has no rhythm. MinE is too scarce."

  // These are the step and the share from before the notebook said so.
  run(edit world, 10s)
  expect world.last_division?.step == 1532 and world.last_division?.shares.0.min_d == 384_423
}

test "a rod that has had a second's pouring of each protein has too little of both" {
  var world = with_drawn_rod(fills: false)
  hold(edit world, :pour_min_d, vec2(each(-12, 0), 0), 60)
  hold(edit world, :pour_min_e, vec2(each(0, 12), 0), 60)
  run(edit world, 30s)
  expect percents_of(page_of(world, 1)) == [39, 50]
  expect page_of(world, 1).beat.sentence() == "It has no rhythm. MinD and MinE are too scarce."
}

test "it listens for 15 seconds from when a cell has both proteins, however long that took" {
  var world = with_drawn_rod(fills: false)
  hold(edit world, :pour_min_d, vec2(0, 0), 30)
  run(edit world, each(0s, 20s))
  expect page_of(world, 1).beat.sentence() == "Listening at its tip for a rhythm."
  hold(edit world, :pour_min_e, vec2(0, 0), 0)
  run_steps(edit world, 15 * 60 - 1)
  expect page_of(world, 1).beat == :listening
  world.step()
  expect page_of(world, 1).beat is :no_rhythm(_)
}

test "only a protein that's under 60% is too scarce, and only if there's no rhythm" {
  (min_d, min_e, words) = each(
    (60, 60, "It has no rhythm."),
    (59, 60, "It has no rhythm. MinD is too scarce."),
    (300, 59, "It has no rhythm. MinE is too scarce."),
  )

  counts = [(Protein.min_d, min_d), (Protein.min_e, min_e)].map(((protein, percent)) => Count {
    protein,
    census: Census {},
    supplied: 1,
    percent,
  })

  var pulse = Rhythm { tip: 0, heard_with_both: 180 }
  expect beat_of(pulse, counts).sentence() == words
  pulse.samples = List.filled_by(180, at => Sample { min_d: at % 30 * 30, min_e: 0 })
  expect beat_of(pulse, counts).sentence() == "Its tip lights up every 2.5 seconds."
}

test "after 40 seconds of measuring, a pattern with no clear low gets advice, until it's poured on" {
  var world = with_rod_filled_at_its_middle(), dips = 0
  while readings_of(world) < 55 * 15 {
    page = page_of(world, 1)
    expect (page.stalemate is not none) == (readings_of(world) >= 40 * 15)
    if page.stalemate is not none and page.status is :holding(_) { dips += 1 }
    run_steps(edit world, 4)
  }

  // The advice stayed while its best cut dipped under the mark with each beat.
  expect dips > 0
  hold(edit world, :pour_min_d, vec2(12, 0), 0)
  expect page_of(world, 1).stalemate is none
}

test "that advice goes once a low has held for a whole beat, before the wall begins" {
  // This rod takes nearly a minute to divide.
  var world = World(), seen = List<(Bool, Bool)>()
  id = world.add(figure.stroke([vec2(0, 0), vec2(60, 0)], 6.8), Pose {})
  world.fill(id, 0, Amounts { min_d: 800, min_e: 1200 })
  while notes_on(world, Hand(), id).chosen is some(page) and world.steps < 6000 {
    advised_and_dividing = (page.stalemate is not none, page.status == :dividing)
    if seen.last() != advised_and_dividing { seen.push(advised_and_dividing) }
    run_steps(edit world, 10)
  }

  expect seen == [(false, false), (true, false), (false, false), (false, true)]
}

test "a cell with no rhythm, or with no cuts, gets no such advice" {
  var faint = with_drawn_rod(fills: false), short = with_rod_of(16)
  hold(edit faint, :pour_min_d, vec2(0, 0), 60)
  hold(edit faint, :pour_min_e, vec2(0, 0), 60)
  run(edit faint, 45s)
  run(edit short, 45s)
  (quiet, uncut) = (page_of(faint, 1), page_of(short, 1))
  expect quiet.status is :no_clear_low(_) and quiet.beat is :no_rhythm(_)
  expect uncut.status == :uncuttable and uncut.beat is :period(_)
  expect quiet.stalemate is none and uncut.stalemate is none
}

test "that advice only says to pour from a flask that has some" {
  empty = any_proteins[each(0..4)]
  var world = with_rod_filled_at_its_middle()
  run(edit world, 45s)
  use_up(edit world, empty)
  words = page_of(world, 1).stalemate?.advice() else panic("it has no advice")
  expect told_to_pour(words) == Protein.all.filter(protein => not empty.has(protein))
  expect words.lower_ascii().contains("drawing on it") and words.contains("can last")
}

test "the switch is only suggested for a cell with no cuts that would grow" {
  (length, status, is_suggested) = each(
    (F32(16), Status.uncuttable, true),
    (F32(20), Status.measuring, false),
    (F32(24), Status.uncuttable, false),
  )

  var world = with_rod_of(length)
  run(edit world, 2s)
  cell = world.dish.cells.get(1) else panic("it's gone")
  expect (progress_of(cell, status, none) == :switched_off) == is_suggested
}

test "a refusal to undo a rinse names the flasks that are short, or the full dish" {
  expect sentence_on(:short_of([:min_e]))
    == "The cell can't come back, because too much of its MinE has gone to other cells."
  expect sentence_on(:short_of([:min_d, :min_e]))
    == "The cell can't come back, because too much of its MinD and MinE has gone to other cells."
  expect sentence_on(:dish_full)
    == "The cell can't come back, because the dish is now too full to hold it."
}
