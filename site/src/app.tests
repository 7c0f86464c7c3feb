import test_tabs { BrowserTab, TestColor, css, open_tab, role, wait }
import ./eyes {
  brightness, choose, color_at, colors_along, draw_rod, hold, is_dark, is_gold, is_min_d, is_min_e,
  look, open_dish, open_empty_dish, point_at, press_key,
}
import ./hand { Tool }

with test_tabs

const fill_switch = "Fill what I draw with both proteins"

fn span(from: Int, to: Int, stride: Int = 1) -> List<Int> {
  List.filled_by((to - from) / stride + 1, k => from + k * stride)
}

// The rod drifts by a few patches while it's watched. Taking the darker of two rows leaves out
// specks.
fn across_middle(tab: BrowserTab) -> List<TestColor> {
  List.filled_by(41, k => {
    (upper, lower) =
      (color_at(tab, -28.0 + F64(k) * 0.35, 10.0), color_at(tab, -28.0 + F64(k) * 0.35, 10.7))
    if brightness(upper) < brightness(lower) { upper } else { lower }
  })
}

// Whether there's a dark stretch with a bright edge close by on each side.
fn has_gap(colors: [TestColor]) -> Bool {
  List.filled_by(colors.size - 20, k => k + 10).any(k => {
    edge = brightness(colors[k]) + 120
    colors[k - 10..k].any(c => brightness(c) > edge)
      and colors[k..k + 10].any(c => brightness(c) > edge)
  })
}

fn is_peak(color: TestColor) -> Bool { color.g > color.r + 40 and color.b > color.r + 60 }
fn is_valley(color: TestColor) -> Bool { color.r > color.b + 80 }

fn fill_of(tab: BrowserTab, end: Str) -> TestColor {
  fill = tab.attribute(css(".key rect:{end}-child"), "fill") else panic("it has no fill")
  [r, g, b] = fill[4..fill.size - 1].split(' ').list().filter_map(word => word.to_int())
    else panic("it isn't a color")
  TestColor { r, g, b, a: 255 }
}

// Draws two rods, drags a tool down from the left one, and returns what the notebook then says. An
// arrow key moves by a 60th of the picture, and 200 ms is just three frames.
fn notebook_after(tab: BrowserTab, tool: Tool, uses_keys: Bool) -> List<Text> {
  for label in ["Pause", "An empty dish", "Draw"] { tab.click(label) }
  draw_rod(tab, -50.0, 0.0)
  draw_rod(tab, 0.0, 0.0)
  tab.click(tool.label)
  point_at(tab, 0.0, 0.0)
  if uses_keys {
    tab.focus(eyes.canvas)
    for _ in 0..20 { tab.press("left") }
    tab.key_down("space")
    wait(200ms)
    for _ in 0..10 { tab.press("down") }
    wait(200ms)
    tab.key_up("space")
  } else {
    box = tab.bounding_box(eyes.canvas)
    tab.point_at(eyes.canvas, box.width / 6.0, box.height / 2.0)
    tab.pointer_down()
    wait(200ms)
    tab.point_at(eyes.canvas, box.width / 6.0, box.height * 4.0 / 6.0)
    wait(200ms)
    tab.pointer_up()
  }

  wait(200ms)
  tab.click("Play")
  wait(1400ms)
  tab.texts(css("h2")) + tab.texts(css(".flasks .tally"))
}

test "the first screen has both proteins in the round cell, and a dark dish beside it" {
  set_time_limit(2m)
  tab = open_dish()
  look(tab)
  across_cell = colors_along(tab, span(5, 65, 3), -16.0) + colors_along(tab, span(11, 59, 3), -32.0)
  expect across_cell.any(is_min_d) and across_cell.any(is_min_e)
  expect is_dark(color_at(tab, -66.0, -10.0))
}

test "a cell appears where it's drawn, shows what's poured in, and can be rinsed away" {
  set_time_limit(8m)
  tab = open_empty_dish()
  tab.click(fill_switch)
  draw_rod(tab, 30.0, 20.0)
  look(tab)
  edge = List.filled_by(12, k => color_at(tab, 30.0, 12.0 + F64(k) * 0.25))
  expect edge.any(color => brightness(color) > 250)
  expect is_dark(color_at(tab, 30.0, 20.0))

  tab.click("Pour MinD")
  hold(tab, 18.0, 20.0, 2s)
  tab.hover(css("h1"))
  wait(1s)
  look(tab)
  expect is_min_d(color_at(tab, 18.0, 20.0)) and is_dark(color_at(tab, 18.0, -20.0))
  expect not colors_along(tab, span(14, 46, 2), 20.0).any(is_min_e)

  // A speck is much whiter than the pixel beside it.
  reds = List.filled_by(40, k => color_at(tab, 16.0 + F64(k) * 0.25, 20.0).r)
  expect span(1, 39).any(k => reds[k] > reds[k - 1] + 20)

  tab.press("4")
  hold(tab, 40.0, 20.0, 140ms)
  wait(1s)
  look(tab)
  expect is_dark(color_at(tab, 18.0, 20.0))
}

test "the cell that the notebook is about has a second line round it" {
  set_time_limit(2m)
  tab = open_empty_dish()
  tab.click("Pause")
  draw_rod(tab, -30.0, 0.0)
  draw_rod(tab, 30.0, 0.0)
  look(tab)
  for (x, is_chosen) in [(-30.0, false), (30.0, true)] {
    below = List.filled_by(6, k => color_at(tab, x, 7.5 + F64(k) * 0.2))
    expect below.any(color => brightness(color) > 220) == is_chosen
  }
}

test "rinsing spreads a ripple, which passes" {
  set_time_limit(2m)
  tab = open_empty_dish()
  draw_rod(tab, 0.0, 0.0)
  tab.click("Rinse")
  hold(tab, 0.0, 0.0, 70ms)
  tab.click("Pause")
  look(tab)
  downward = List.filled_by(45, k => 4.0 + F64(k) * 0.4)
  expect downward.any(y => not is_dark(color_at(tab, 0.0, y)))
  tab.click("Play")
  wait(1s)
  look(tab)
  expect downward.all(y => is_dark(color_at(tab, 0.0, y)))
}

test "a cell that's turned is drawn whole, and turned the right way" {
  set_time_limit(2m)
  tab = open_dish()
  tab.click("Pause")
  tab.click("Sampler")
  look(tab)

  // The cells are still empty, and so are a deeper blue than the dish. These places are at the two
  // ends of the curved one and of the steep rod, and then beside that rod.
  places = [(62.0, 31.0), (3.5, 32.5), (-11.0, -14.0), (-19.0, -34.0), (-22.0, -12.0)]
  colors = places.map(((x, y)) => color_at(tab, x, y))
  expect colors.map(color => color.b > color.g + 25) == [true, true, true, true, false]
}

test "a ring follows the pointer, in the color of the pipette's protein" {
  set_time_limit(2m)
  tab = open_empty_dish()
  tab.click("Pour MinE")
  expect tab.has_text(role(:status), "pries MinD loose")
  point_at(tab, -30.0, 10.0)
  look(tab)
  expect is_min_e(color_at(tab, -35.0, 10.0)) and is_dark(color_at(tab, -30.0, 10.0))
}

test "pausing holds the waves still" {
  set_time_limit(2m)
  tab = open_empty_dish()
  draw_rod(tab, 0.0, 0.0)
  wait(2s)
  tab.press("p")
  look(tab)
  before = colors_along(tab, span(-15, 15, 5), 0.0)
  wait(1s)
  look(tab)
  expect colors_along(tab, span(-15, 15, 5), 0.0) == before
  tab.click("Play")
  wait(1s)
  look(tab)
  expect colors_along(tab, span(-15, 15, 5), 0.0) != before
}

test "a rod gets a golden wall at its middle, and parts there" {
  set_time_limit(12m)
  tab = open_empty_dish()
  draw_rod(tab, -20.0, 10.0)
  wait(5s)
  look(tab)
  whole = across_middle(tab)
  expect not whole.any(is_gold) and not has_gap(whole)

  // The thread comes first, while the low is still being held.
  wait(10s)
  look(tab)
  expect tab.has_text(css("aside"), "A clear low")
  expect [9.3, 10.0, 10.7].any(
    y => span(0, 24).any(k => is_gold(color_at(tab, -24.0 + F64(k) / 3.0, y)))
  )

  wait(3s)
  look(tab)
  expect tab.is_visible("Dividing at its least visited cut.")
  expect across_middle(tab).any(is_gold)
  expect not colors_along(tab, span(-38, -28, 2) + span(-16, -4, 2), 10.0).any(is_gold)

  wait(6s)
  look(tab)
  parted = across_middle(tab)
  expect not parted.any(is_gold) and has_gap(parted)
}

test "a daughter's thin neck is in the picture, so each body has a number" {
  set_time_limit(48m)
  tab = open_empty_dish()
  tab.click("Pause")
  eyes.draw_line(tab, [(-20.0, 20.0), (-20.0, 30.0), (-30.0, 20.0), (5.0, -35.0)])
  eyes.draw_line(tab, [(-20.0, 30.0), (-20.0, -5.0), (-35.0, -15.0), (-25.0, -25.0)])
  tab.click("Play")
  wait(68s)
  look(tab)
  expect tab.texts(css(".numbers span")).sorted() == ["4", "5", "6", "7"]
  expect tab.is_visible("4 cells in the dish")

  // This is the way from the drop to the rod, and then the floor in the crook between them.
  expect not colors_along(tab, span(-21, -12), -15.5).any(is_dark)
  expect is_dark(color_at(tab, -15.0, -23.0))

  // The tools meet the neck as it's drawn.
  choose(tab, "Pause")
  point_at(tab, -16.0, -15.5)
  wait(140ms)
  expect tab.texts(css(".lineage")) == ["734 patches, generation 3, from cell 3"]
  choose(tab, "Rinse")
  hold(tab, -16.0, -15.5, 70ms)
  expect tab.texts(css(".numbers span")).sorted() == ["4", "6", "7"]
  press_key(tab, "u")
  expect tab.texts(css(".numbers span")).sorted() == ["4", "5", "6", "7"]
  expect tab.texts(css(".lineage")) == ["734 patches, generation 3, from cell 3"]
}

test "a rod's averages are high at both ends, with an orange valley between" {
  set_time_limit(8m)
  tab = open_empty_dish()
  draw_rod(tab, 0.0, 0.0)
  tab.click("Averages")
  wait(9s)
  look(tab)
  for end in colors_along(tab, [-14, 14], 0.0) { expect is_peak(end) }
  expect colors_along(tab, span(-6, 6), 0.0).count(is_valley) >= 3
}

test "the averages have a key in their own colors, in view on a phone too, and the waves don't" {
  set_time_limit(2m)
  (width, height) = each((960, 576), (390, 800), (320, 568))
  key = css(".key")
  tab = open_dish()
  tab.resize(width, height)
  dish = tab.bounding_box(eyes.canvas)
  expect not tab.is_visible(key)
  tab.click("Averages")
  expect tab.texts(css(".key > *")) == [
    "Least visited",
    "",
    "Most visited",
    "A low near a tip may be too close to the end for a wall.",
  ]

  box = tab.bounding_box(key)
  expect tab.is_visible(key) and tab.bounding_box(eyes.canvas) == dish
  expect box.y >= dish.y + dish.height
  expect box.x >= 0.0 and box.x + box.width <= F64(width)
  expect box.y >= 0.0 and box.y + box.height <= F64(height)
  expect is_valley(fill_of(tab, "first")) and is_peak(fill_of(tab, "last"))
  tab.click("Waves")
  expect not tab.is_visible(key) and not tab.screen().contains("Least visited")
}

test "the cells outlive a lost GPU" {
  set_time_limit(2m)
  tab = open_empty_dish()
  draw_rod(tab, 0.0, 0.0)
  wait(1500ms)
  tab.click("Pause")
  look(tab)
  before = color_at(tab, 5.0, 0.0)
  tab.lose_gpu(missing_for: 1s)
  wait(5s)
  look(tab)
  expect color_at(tab, 5.0, 0.0) == before and not is_dark(before)
}

test "on a phone, everything fits, and a second finger doesn't spoil a line" {
  set_time_limit(2m)
  tab = open_empty_dish()
  tab.resize(390, 800)
  wait(140ms)
  expect not tab.overflows_horizontally(css("html"))
  tab.finger_down(eyes.canvas, 100.0, 100.0)
  tab.finger_down(eyes.canvas, 300.0, 400.0, finger: 2)
  tab.finger_move(eyes.canvas, 300.0, 300.0, finger: 2)
  tab.finger_up(finger: 2)
  tab.finger_move(eyes.canvas, 250.0, 100.0)
  tab.finger_up()
  wait(2s)
  look(tab)
  expect tab.has_text(css("aside"), "1 cell in the dish")
  expect not is_dark(tab.color_at(eyes.canvas, 200.0, 100.0))
  expect is_dark(tab.color_at(eyes.canvas, 300.0, 300.0))
}

test "a phone that's turned shows all of its dish, and a tool still lands where it's pointed" {
  set_time_limit(4m)
  numbers = css(".numbers span")
  tab = open_empty_dish()
  tab.click("Pause")
  tab.resize(780, 390)
  wait(140ms)
  for (from, to, y) in [(20.0, 110.0, 40.0), (-60.0, -30.0, 30.0), (20.0, 120.0, 0.0)] {
    eyes.draw_line(tab, [(from, y), (to, y)])
  }

  tab.resize(390, 780)
  tab.click("Play")
  wait(15s)
  tab.click("Pause")
  look(tab)

  // Each cell is drawn under its number, and the dish's floor doesn't reach the picture's top.
  dish = tab.bounding_box(eyes.canvas)
  for number in ["1", "2", "3"] {
    (across, down) = eyes.pixel_of_cell(tab, number)
    expect 0.0 < across < dish.width and 0.0 < down < dish.height
    around = span(-12, 12).map(k => tab.color_at(eyes.canvas, across, down + F64(k)))
    expect not around.all(is_dark)
  }

  (bench, floor) = (tab.color_at(eyes.canvas, 187.0, 40.0), tab.color_at(eyes.canvas, 187.0, 170.0))
  expect bench == tab.color_at(eyes.canvas, 1.0, 1.0) and floor.b > bench.b + 10
  eyes.rinse_cell(tab, "1")
  expect tab.texts(numbers).sorted() == ["2", "3"]
  press_key(tab, "u")
  expect tab.texts(numbers).sorted() == ["1", "2", "3"]
}

test "a cell that's rinsed before a turn comes back in view, and the bare bench can't be drawn on" {
  set_time_limit(4m)
  numbers = css(".numbers span")
  tab = open_empty_dish()
  tab.resize(780, 390)
  wait(140ms)
  draw_rod(tab, 130.0, 0.0)
  wait(3s)
  choose(tab, "Pause")
  eyes.rinse_cell(tab, "1")
  tab.resize(390, 780)
  wait(140ms)
  press_key(tab, "u")
  dish = tab.bounding_box(eyes.canvas)
  expect dish.width * 0.8 < eyes.pixel_of_cell(tab, "1").0 < dish.width

  choose(tab, "Draw")
  eyes.tap(tab, dish.width / 2.0, 20.0)
  expect tab.texts(numbers) == ["1"]
  eyes.tap(tab, dish.width / 2.0, dish.height / 2.0)
  expect tab.texts(numbers) == ["1", "2"]
  expect tab.texts(css(".lineage")) == ["145 patches, generation 1, with no mother"]
}

test "a browser with no GPU is told so" {
  set_time_limit(2m)
  tab = open_tab("/")
  expect tab.texts(role(:status)) == ["This page needs WebGPU."]
}

test "a cell can be drawn with the keyboard alone" {
  set_time_limit(2m)
  tab = open_empty_dish()
  tab.focus(eyes.canvas)
  tab.key_down("space")
  for _ in 0..10 { tab.press("right") }
  tab.key_up("space")
  wait(2s)
  look(tab)
  expect tab.has_text(css("aside"), "1 cell in the dish")
  expect not colors_along(tab, span(10, 28, 2), 0.0).all(is_dark)
  expect is_dark(color_at(tab, -24.0, 0.0))
}

test "each tool does the same from the keyboard as it does under the pointer" {
  set_time_limit(16m)
  tab = open_dish()
  by_pointer = Tool.all.map(tool => notebook_after(tab, tool, false))
  expect Tool.all.map(tool => notebook_after(tab, tool, true)) == by_pointer
  expect Set.of(by_pointer).size == Tool.all.size
}

test "a pipette that's held by a key lets go when the focus leaves the dish" {
  set_time_limit(2m)
  tab = open_empty_dish()
  tab.click(fill_switch)
  draw_rod(tab, 12.0, 0.0)
  tab.click("Pour MinE")
  tab.focus(eyes.canvas)
  tab.key_down("space")
  wait(300ms)
  tab.press("tab")
  wait(300ms)
  flasks = tab.texts(css(".flasks .tally"))
  wait(1s)
  expect tab.texts(css(".flasks .tally")) == flasks and flasks[1] != "MinE 10,000,000"
}

test "each cell's number is shown on it, and doesn't get in the way of a tool" {
  set_time_limit(3m)
  numbers = css(".numbers span")
  tab = open_empty_dish()
  expect tab.count(numbers) == 0
  draw_rod(tab, -30.0, 20.0)
  expect tab.texts(numbers) == ["1"]
  tab.click("Fast")
  wait(9s)
  expect tab.texts(numbers) == ["2", "3"]

  // Pointing at a number turns the notebook to its cell.
  dish = tab.bounding_box(eyes.canvas)
  for (k, lineage) in [(1, "235 patches"), (0, "222 patches")] {
    box = tab.bounding_boxes(numbers)[k]
    tab.point_at(eyes.canvas, box.x + box.width / 2.0 - dish.x, box.y + box.height / 2.0 - dish.y)
    wait(140ms)
    expect tab.texts(css(".lineage")) == ["{lineage}, generation 2, from cell 1"]
  }
}
