import test_tabs { BrowserTab, css, role, wait }
import ./eyes {
  choose, draw_line, draw_rod, hold, open_dish, open_empty_dish, point_at, press_key, rinse_cell,
}

with test_tabs

const cell_tallies = css(`[aria-label="The chosen cell"] .tally`)

fn figures_in(text: Str) -> List<Int> {
  text.replace(",", "").split(' ').list().filter_map(word => word.to_int())
}

fn flasks(tab: BrowserTab) -> List<Int> { tab.texts(css(".flasks .tally")).flat_map(figures_in) }

// Draws a long cell along the top of the dish, and pours into it until that flask reads 0.
fn empty_flask(tab: BrowserTab, protein: Protein) {
  point_at(tab, -55.0, -35.0)
  tab.pointer_down()
  point_at(tab, 55.0, -35.0)
  tab.pointer_up()
  for label in ["Pause", "Pour {protein.label}"] { tab.click(label) }
  while flasks(tab)[Int(protein)] > 0 { hold(tab, 0.0, -35.0, 5s) }
  tab.click("Play")
}

test "an empty dish has full flasks, and a new cell asks for what it lacks" {
  set_time_limit(2m)
  tab = open_empty_dish()
  expect tab.is_visible("No cells yet") and flasks(tab) == [12_000_000, 10_000_000]
  tab.click("Fill what I draw with both proteins")
  draw_rod(tab, 0.0, 0.0)
  expect tab.is_visible("It needs MinD and MinE. Pour some in.")
  tab.click("Pour MinE")
  hold(tab, 0.0, 0.0, 300ms)
  expect tab.is_visible("It needs MinD. Pour some in.")
  poured = figures_in(tab.texts(cell_tallies)[1])[0]
  expect poured > 0 and flasks(tab) == [12_000_000, 10_000_000 - poured]
}

test "the figures add up, before a division and after it" {
  set_time_limit(3m)
  tab = open_empty_dish()
  draw_rod(tab, 0.0, 0.0)
  tab.click("Fast")
  wait(4500ms)
  expect tab.has_text(css(".status-line"), "A clear low, at ")
  expect tab.texts(css(".lineage")) == ["457 patches, generation 1, with no mother"]
  expect tab.count(css(".bars rect")) > 5 and tab.count(css(".bars rect.lowest")) == 1
  expect tab.texts(css(".pulse")) == ["Its tip lights up every 4.1 seconds."]

  // The rod has 457 patches.
  supplies = [457_000, 365_600]
  expect flasks(tab) == [12_000_000 - supplies[0], 10_000_000 - supplies[1]]
  for k, tally in tab.texts(cell_tallies) {
    [supplied, attached, free] = figures_in(tally) else panic("a figure is missing")
    expect supplied == supplies[k] and attached + free == supplied and attached > 0
    if k == 1 { expect free > attached }
  }

  wait(4s)
  expect tab.has_text(css("aside"), "2 cells in the dish")
  expect tab.texts(css("h2"))[1].starts_with("Cell 2 ")
  expect tab.texts(css(".lineage")) == ["222 patches, generation 2, from cell 1"]
  expect tab.texts(css(".shares p"))[0] == "Cell 1 was the last to divide:"
  for k, row in tab.texts(css(".shares p"))[1..] {
    [whole, first, second] = figures_in(row) else panic("a figure is missing")
    expect whole == supplies[k] and first + second == whole
    expect figures_in(tab.texts(cell_tallies)[k])[0] == first
  }
}

test "the notebook turns to the cell that's pointed at" {
  set_time_limit(2m)
  tab = open_dish()
  tab.click("Rods")
  point_at(tab, -52.0, -34.0)
  wait(200ms)
  expect tab.texts(css("h2"))[1].starts_with("Cell 1 ")
    and tab.has_text(css("aside"), "6 cells in the dish")
  point_at(tab, 0.0, 31.0)
  wait(200ms)
  expect tab.texts(css("h2"))[1].starts_with("Cell 6 ")
}

test "when its cell is rinsed, the notebook turns to another, and still has the last division" {
  set_time_limit(8m)
  tab = open_empty_dish()
  draw_rod(tab, 0.0, 0.0)
  tab.click("Fast")
  wait(25s / 3)
  choose(tab, "Pause")
  rinse_cell(tab, "2")
  expect tab.texts(css("h2"))[1].starts_with("Cell 3 ")
  expect tab.texts(css(".lineage")) == ["235 patches, generation 2, from cell 1"]
  expect flasks(tab) == [11_761_442, 9_799_391]
  expect tab.texts(css(".shares p")) == [
    "Cell 1 was the last to divide:",
    "MinD 457,000 = 218,442 + 238,558",
    "MinE 365,600 = 164,991 + 200,609",
  ]
}

test "a line that's added with filling off takes nothing, and lowers both percentages" {
  set_time_limit(4m)
  tab = open_empty_dish()
  draw_rod(tab, 0.0, 0.0)
  wait(3s)
  tab.click("Fill what I draw with both proteins")
  draw_line(tab, [(0.0, 0.0), (0.0, 20.0)])
  wait(3s)
  expect tab.is_visible("1 cell in the dish") and flasks(tab) == [11_543_000, 9_634_400]

  // The rod has drifted, which decides just how many patches the line adds.
  patches = figures_in(tab.texts(css(".lineage"))[0])[0]
  expect 713 <= patches <= 733
  expect tab.texts(css(".dose")) == List.filled(2, "{45_700 / patches}% of usual dose")
}

test "the page says when the dish is full" {
  set_time_limit(8m)
  full = "The dish is full. Rinse a cell away to make room."
  tab = open_empty_dish()
  draw_line(tab, [(-60.0, -40.0), (60.0, -40.0), (60.0, 40.0), (-60.0, 40.0), (-60.0, -38.0)])
  wait(70ms)
  expect tab.texts(role(:status)) == [full]
  wait(8s)
  choose(tab, "Pause")
  notebook = tab.texts(css(".lineage, .hint"))
  expect notebook == [full, "7,500 patches, generation 1, with no mother"]
  expect flasks(tab) == [4_500_000, 4_000_000]

  // A rinse makes room, and undoing it fills the dish again.
  rinse_cell(tab, "1")
  choose(tab, "Draw")
  expect flasks(tab) == [12_000_000, 10_000_000] and tab.has_text(role(:status), "Drag to draw")
  press_key(tab, "u")
  expect tab.texts(css(".lineage, .hint")) == notebook and flasks(tab) == [4_500_000, 4_000_000]
}

test "a rod that's drawn while paused is about to be filled, and then has the usual dose" {
  set_time_limit(2m)
  tab = open_empty_dish()
  tab.click("Pause")
  draw_rod(tab, 0.0, 0.0)
  expect tab.texts(css(".status-line")) == ["It's about to be filled with MinD and MinE."]
  expect tab.texts(css(".dose")) == ["0% of usual dose", "0% of usual dose"]
  tab.click("Play")
  wait(2s)
  [min_d, min_e] = tab.texts(cell_tallies) else panic("a protein is missing")
  expect min_d.starts_with("MinD 100% of usual dose 457,000 supplied")
  expect min_e.starts_with("MinE 100% of usual dose 365,600 supplied")
}

test "a rod that's filled at its middle gets advice in the end, which goes when it's poured on" {
  set_time_limit(4m)
  tab = open_empty_dish()
  tab.click("Fill what I draw with both proteins")
  draw_rod(tab, 0.0, 0.0)
  for label in ["Pause", "Pour MinD"] { tab.click(label) }
  hold(tab, 0.0, 0.0, 2500ms)
  tab.click("Pour MinE")
  hold(tab, 0.0, 0.0, 2s)
  tab.click("Fast")
  wait(10s)
  expect tab.count(css(".stalemate")) == 0 and tab.has_text(css(".pulse"), "lights up every")
  wait(5s)
  expect tab.texts(css(".stalemate")) == [
    "No low has held so far, and such a pattern can last. Pouring near one end, or drawing on it, may change it.",
  ]

  hold(tab, 0.0, 0.0, 140ms)
  expect tab.count(css(".stalemate")) == 0
}

test "the hint says when a pipette's own flask is empty, until a rinse refills it" {
  set_time_limit(4m)
  (empty, other) = each((Protein.min_d, Protein.min_e), (Protein.min_e, Protein.min_d))
  tab = open_empty_dish()
  tab.click("Fill what I draw with both proteins")
  empty_flask(tab, empty)
  expect tab.texts(role(:status))
    == ["The {empty.label} flask is empty. Rinsing a cell refills it."]
  tab.click("Pour {other.label}")
  expect tab.has_text(role(:status), "Hold over a cell to pour in {other.label}")
  tab.click("Rinse")
  hold(tab, 0.0, -35.0, 140ms)
  tab.click("Pour {empty.label}")
  expect tab.has_text(role(:status), "Hold over a cell to pour in {empty.label}")
}

test "the notebook says why a short cell doesn't grow, and then that it does" {
  set_time_limit(4m)
  tab = open_empty_dish()
  point_at(tab, -8.0, 0.0)
  tab.pointer_down()
  point_at(tab, 8.0, 0.0)
  tab.pointer_up()
  wait(2s)
  expect tab.has_text(css(".status-line"), "Switch on “Cells grow”")
  tab.click("Fill what I draw with both proteins")
  empty_flask(tab, :min_e)
  tab.click("Cells grow")
  point_at(tab, 0.0, 0.0)
  wait(10s)
  expect tab.texts(css(".lineage, .status-line")) == [
    "353 patches, generation 1, with no mother",
    "It can't grow, because the MinE flask is short. Rinsing a cell refills it.",
  ]

  expect figures_in(tab.texts(cell_tallies)[0])[0] == 353_000
  tab.click("Rinse")
  hold(tab, 0.0, -35.0, 140ms)
  wait(1s)
  expect tab.texts(css(".status-line")) == ["Growing. It's measured once it stops."]
  expect 370 <= figures_in(tab.texts(css(".lineage"))[0])[0] <= 380
}
