import test_tabs { BoundingBox, BrowserTab, css, wait }
import ./eyes { choose, draw_rod, open_dish, open_empty_dish, rinse_cell }

with test_tabs

const header =
  "seconds,mother,generation,age,patches,first,first_patches,second,second_patches,percent\n"

fn saved(tab: BrowserTab) -> Text {
  choose(tab, "Save as CSV")
  file = tab.downloads().last() else panic("nothing was saved")
  expect file.name == "divisions.csv"
  file.text()
}

fn summary(tab: BrowserTab) -> Text { tab.texts(css(".record .summary")).join("") }

fn figure_in(text: Str) -> F64 {
  text.replace(",", "").replace("%", "").to_float() else panic("no figure")
}

// Reads each point's patches and percentage off the chart, by its outermost lines and their labels.
fn points(tab: BrowserTab) -> List<(Int, Int)> {
  (patches, percents) = (
    tab.texts(css(".chart .patches")).map(figure_in),
    tab.texts(css(".chart .percent")).map(figure_in),
  )
  lines = tab.bounding_boxes(css(".chart line")).map(middle_of)
  [(_, low), _, _, (_, high), (first, _), _, _, _, (last, _)] =
    lines else panic("a line is missing")
  tab.bounding_boxes(css(".chart circle")).map(middle_of).map(((x, y)) => {
    across = patches[0] + (patches[4] - patches[0]) * (x - first) / (last - first)
    up = percents[0] + (percents[3] - percents[0]) * (y - low) / (high - low)
    (across.round().to_int_clamped(), up.round().to_int_clamped())
  })
}

fn middle_of(box: BoundingBox) -> (F64, F64) { (box.x + box.width / 2.0, box.y + box.height / 2.0) }

fn is_within(box: BoundingBox, width: Int, height: Int) -> Bool {
  box.x >= 0.0
    and box.y >= 0.0
    and box.x + box.width <= F64(width)
    and box.y + box.height <= F64(height)
}

test "the example in README.md runs as it's shown" {
  set_time_limit(8m)
  tab = open_dish()
  tab.click("Colony")
  wait(21s)
  expect tab.texts(css(".numbers span")) == ["2", "3"]
  (across, down) = eyes.pixel_of_cell(tab, "2")
  tab.point_at(eyes.canvas, across, down)
  wait(140ms)
  expect tab.has_text(css(".lineage"), "generation 2, from cell 1")
  choose(tab, "Divisions")
  expect saved(tab) == header + "20,1,1,20,457,2,222,3,235,48\n"
}

test "a rod's division comes into the open record, and goes with its dish" {
  set_time_limit(4m)
  tab = open_empty_dish()
  choose(tab, "Divisions")
  expect summary(tab) == "No cell has divided in this dish yet." and saved(tab) == header
  draw_rod(tab, 0.0, 0.0)
  tab.click("Fast")
  wait(9s)
  expect summary(tab) == "1 division so far. 1 of 1 was near the middle, which is 40% or more."
  expect tab.texts(css(".record td")) == ["20", "1", "1", "20", "457", "2 (222) 3 (235)", "48%"]
  expect points(tab) == [(457, 48)]
  file = saved(tab)
  expect file == header + "20,1,1,20,457,2,222,3,235,48\n"

  choose(tab, "Rods")
  expect tab.count(css(".record td, .chart circle")) == 0 and saved(tab) == header
  choose(tab, "Back to my dish")
  expect saved(tab) == file and tab.count(css(".lineage")) == 0
  choose(tab, "Divisions")
  expect tab.count(css(".record")) == 0 and tab.count(css(".lineage")) == 1
}

test "the rows are newest first on the page, and oldest first in the file" {
  set_time_limit(4m)
  tab = open_dish()
  for label in ["Rods", "Fast", "Divisions"] { tab.click(label) }
  wait(8s)
  expect tab.texts(css(".record td:nth-child(2)")) == ["5", "4", "2"]
  expect summary(tab) == "3 divisions so far. 2 of 3 were near the middle, which is 40% or more."
  expect points(tab) == [(423, 48), (457, 48), (849, 24)]
  expect tab.count(css(".chart circle.near")) == 2
  expect tab.texts(css(".chart .axis")) == ["Smaller daughter", "Mother's patches"]
  expect saved(tab).lines()[1..] == [
    "19,2,1,19,423,7,205,8,218,48",
    "20,4,1,20,457,9,222,10,235,48",
    "21,5,1,21,849,11,210,12,639,24",
  ]
}

test "on a phone the dish, the chart and the rows are in view together, and nothing runs off" {
  set_time_limit(4m)
  tab = open_dish()
  tab.resize(390, 800)
  for label in ["Colony", "Fast"] { tab.click(label) }
  wait(19s)
  for (width, height) in [(390, 800), (375, 667), (320, 568)] {
    tab.resize(width, height)
    closed = tab.bounding_box(eyes.canvas)
    choose(tab, "Divisions")
    dish = tab.bounding_box(eyes.canvas)
    expect tab.count(css(".chart circle")) == 3 and dish.height >= 150.0

    // A picture of other proportions would reshape the dish.
    expect (dish.width / dish.height - closed.width / closed.height).abs() < 0.005
    shown = tab.bounding_boxes(css("canvas, .toolbar, .chart"))
      + tab.bounding_boxes(css(".record td"))[..7]
    expect shown.all(box => is_within(box, width, height))
    expect not shown[1..].any(box => box.overlaps(dish))
    expect tab.bounding_boxes(css(".toolbar button, .record th"))
      .all(box => is_within(box, width, height))
    for part in [css("html"), css("aside"), css(".record .rows")] {
      expect not tab.overflows_horizontally(part)
    }

    choose(tab, "Divisions")
  }
}

test "on a phone, a large mother's row has a comma, and a rinse is undone with the record open" {
  set_time_limit(8m)
  tab = open_dish()
  tab.resize(390, 780)
  for label in ["Rings", "Fast"] { tab.click(label) }
  wait(25s / 3)
  choose(tab, "Divisions")
  row = tab.texts(css(".record td")).chunks(7).first_where(cells => cells[1] == "1")
  expect row?.get(4) == "2,988"
  expect saved(tab).lines().any(line => line.split(',').list() is [_, "1", _, _, "2988", ..])
  choose(tab, "Pause")
  for (width, height) in [(390, 780), (320, 780), (320, 568)] {
    tab.resize(width, height)
    wait(140ms)
    (dish, cells) = (tab.bounding_box(eyes.canvas), tab.texts(css(".numbers span")).sorted())
    rinse_cell(tab, cells[0])
    expect is_within(tab.bounding_box("Undo rinse"), width, height)
    expect tab.bounding_box(eyes.canvas) == dish
    for part in [css("html"), css("aside"), css(".record .rows")] {
      expect not tab.overflows_horizontally(part)
    }

    choose(tab, "Undo rinse")
    expect tab.bounding_box(eyes.canvas) == dish
    expect tab.texts(css(".numbers span")).sorted() == cells
  }
}
