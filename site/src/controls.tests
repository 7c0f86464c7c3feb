import test_tabs { BrowserTab, css, role, wait }
import ./eyes {
  brightness, choose, color_at, draw_rod, hold, is_dark, look, open_dish, open_empty_dish, point_at,
  press_key, rinse_cell,
}
import ./hand { Tool }

with test_tabs

const back = "Back to my dish"
const undo = "Undo rinse"

fn lit(tab: BrowserTab) -> List<Text> {
  labels = tab.texts(css(".slides .primary"))
  expect tab.texts(css(`.slides [aria-pressed="true"]`)) == labels
  labels
}

type Holder = mouse | finger | space

test "a dish comes back with its notebook, and the controls stay as they're set" {
  set_time_limit(2m)
  tab = open_empty_dish()
  draw_rod(tab, 0.0, 30.0)
  wait(3s)
  choose(tab, "Pause")
  notebook = tab.texts(css("aside section"))[1..].list()
  expect not tab.is_visible(back)

  for label in ["Starfish", "Rinse", "Fill what I draw with both proteins", "Rings", back] {
    choose(tab, label)
  }

  expect tab.texts(css("aside section"))[1..] == notebook and not tab.is_visible(back)
  expect tab.texts(css(".flasks .tally")) == ["MinD 11,543,000", "MinE 9,634,400"]
  expect tab.texts(css(`.toolbar [aria-pressed="true"]`)) == ["Rinse", "Waves", ""]
  expect tab.attribute("Pause", "aria-pressed") == "true"
  expect not tab.is_checked("Fill what I draw with both proteins")
  look(tab)
  expect [-12.0, 0.0, 12.0].any(x => not is_dark(color_at(tab, x, 30.0)))
}

test "the button swaps two dishes of the student's, and a reload forgets them" {
  set_time_limit(2m)
  tab = open_empty_dish()
  draw_rod(tab, 0.0, 0.0)
  choose(tab, "An empty dish")
  draw_rod(tab, 0.0, -20.0)
  draw_rod(tab, 0.0, 20.0)
  for (label, cells) in [(back, "1 cell"), (back, "2 cells"), ("An empty dish", "0 cells")] {
    choose(tab, label)
    expect tab.is_visible("{cells} in the dish") and tab.is_visible(back)
  }

  tab.reload()
  wait(140ms)
  expect not tab.is_visible(back)
}

test "only the slide that's showing is lit, until it's pressed on" {
  set_time_limit(2m)
  tab = open_dish()
  wait(140ms)
  expect lit(tab) == ["Sampler"]
  choose(tab, "Rods")
  expect lit(tab) == ["Rods"] and not tab.is_visible(back)
  hold(tab, 0.0, 0.0, 70ms)
  expect lit(tab) == []
  choose(tab, "Coil")
  expect lit(tab) == ["Coil"] and not tab.is_visible(back)
  choose(tab, "Rods")
  hold(tab, 0.0, 15.0, 70ms)
  for label in ["Coil", back] { choose(tab, label) }
  expect lit(tab) == [] and tab.is_visible("7 cells in the dish")
  choose(tab, "An empty dish")
  expect lit(tab) == []
}

test "on a phone, tapping a slide's cell reads it, and my own dish is still there to go back to" {
  set_time_limit(4m)
  tab = open_dish(is_phone: true)
  choose(tab, "An empty dish")
  draw_rod(tab, 0.0, 0.0)
  choose(tab, "Rods")
  (across, down) = eyes.pixel_of_cell(tab, "2")
  tab.finger_down(eyes.canvas, across, down)
  wait(70ms)
  tab.finger_up()
  wait(140ms)
  expect lit(tab) == []
    and tab.texts(css(".lineage")) == ["423 patches, generation 1, with no mother"]
  for label in ["Spiral", back] { choose(tab, label) }
  expect tab.texts(css(".numbers span")) == ["1"] and not tab.is_visible(back)
}

test "the growth switch shows the dish's own setting, and flipping it puts out the lit slide" {
  set_time_limit(2m)
  tab = open_dish()
  expect not tab.is_checked("Cells grow")
  choose(tab, "Colony")
  expect lit(tab) == ["Colony"] and tab.is_checked("Cells grow")
  expect tab.is_visible("1 cell in the dish")
  choose(tab, "Cells grow")
  expect lit(tab) == [] and not tab.is_checked("Cells grow")
  choose(tab, "Cells grow")
  for (label, is_on) in [("Rods", false), ("An empty dish", false), (back, true)] {
    choose(tab, label)
    expect tab.is_checked("Cells grow") == is_on
  }

  choose(tab, "An empty dish")
  expect tab.is_checked("Cells grow")
}

test "a slide whose switch is flipped and flipped back is the student's" {
  set_time_limit(4m)
  tab = open_empty_dish()
  draw_rod(tab, 0.0, 0.0)
  for label in ["Rods", "Cells grow", "Cells grow", "Spiral", back] { choose(tab, label) }
  expect tab.is_visible("6 cells in the dish")
  expect not tab.is_checked("Cells grow") and not tab.is_visible(back)
}

test "an empty dish isn't kept for having its switch flipped" {
  set_time_limit(4m)
  tab = open_empty_dish()
  draw_rod(tab, 0.0, 0.0)
  for label in ["An empty dish", "Cells grow", back] { choose(tab, label) }
  expect tab.texts(css(".lineage")) == ["457 patches, generation 1, with no mother"]
  expect not tab.is_checked("Cells grow") and not tab.is_visible(back)
}

test "P pauses and then plays at normal speed, A switches the view, and a digit picks a tool" {
  set_time_limit(4m)
  tab = open_empty_dish()
  choose(tab, "Fast")
  for (key, pressed, other) in [
    ("p", "Pause", "Fast"),
    ("p", "Play", "Fast"),
    ("a", "Averages", "Waves"),
    ("a", "Waves", "Averages"),
    ("3", "Pour MinE", "Draw"),
  ] {
    press_key(tab, key)
    expect tab.attribute(role(:button, pressed), "aria-pressed") == "true"
    expect tab.attribute(role(:button, other), "aria-pressed") == "false"
  }
}

test "the button comes with a rinse, brings the cell back while it's paused, and goes" {
  set_time_limit(4m)
  tab = open_empty_dish()
  draw_rod(tab, 0.0, 0.0)
  wait(3s)
  for label in ["Pause", "Averages"] { choose(tab, label) }
  notebook = tab.texts(css("aside section"))
  expect not tab.is_visible(undo)
  rinse_cell(tab, "1")
  expect tab.is_visible("No cells yet")
  look(tab)
  bare = brightness(color_at(tab, 12.0, 0.0))

  choose(tab, undo)
  expect tab.texts(css("aside section")) == notebook and not tab.is_visible(undo)
  expect tab.texts(css(".flasks .tally")) == ["MinD 11,543,000", "MinE 9,634,400"]
  expect tab.texts(css(`.toolbar [aria-pressed="true"]`)) == ["Rinse", "Averages", ""]
  expect tab.attribute("Pause", "aria-pressed") == "true"
  look(tab)
  expect brightness(color_at(tab, 12.0, 0.0)) > bare + 80

  // The keys still work, though the button had the focus when it went.
  rinse_cell(tab, "1")
  press_key(tab, "u")
  expect tab.texts(css("aside section")) == notebook
  rinse_cell(tab, "1")
  tab.reload()
  wait(140ms)
  expect not tab.is_visible(undo)
}

test "the offer goes with its dish, and U brings back only the last cell to be rinsed" {
  set_time_limit(8m)
  numbers = css(".numbers span")
  tab = open_empty_dish()
  draw_rod(tab, 0.0, 0.0)
  tab.click("Fast")
  wait(25s / 3)
  rinse_cell(tab, "2")
  choose(tab, "Rods")
  press_key(tab, "u")
  expect not tab.is_visible(undo) and tab.count(numbers) == 6
  for label in [back, undo] { choose(tab, label) }
  expect tab.texts(css(".lineage")) == ["222 patches, generation 2, from cell 1"]

  for number in ["2", "3"] { rinse_cell(tab, number) }
  hold(tab, 0.0, 40.0, 70ms)
  for _ in 0..2 {
    press_key(tab, "u")
    expect tab.texts(numbers) == ["3"] and not tab.is_visible(undo)
    expect tab.texts(css(".lineage")) == ["235 patches, generation 2, from cell 1"]
  }

  expect tab.attribute("Rinse", "aria-pressed") == "true"
  choose(tab, "Divisions")
  expect tab.texts(css(".record td:nth-child(2)")) == ["1"]
}

test "a drag of Rinse over three cells takes the first, by the mouse, a finger or Space" {
  set_time_limit(8m)
  numbers = css(".numbers span")
  tab = open_dish()
  for label in ["Pause", "Rods", "Rinse"] { choose(tab, label) }
  path = ["1", "2", "3"].map(number => eyes.pixel_of_cell(tab, number))
  (left, row) = (20.0, path[0].1)
  for holder in Holder.all {
    tab.point_at(eyes.canvas, left, row)
    tab.focus(eyes.canvas)
    match holder {
      :mouse => tab.pointer_down()
      :finger => tab.finger_down(eyes.canvas, left, row)
      :space => tab.key_down("space")
    }

    for (across, down) in path {
      match holder {
        :mouse => tab.point_at(eyes.canvas, across, down)
        :finger => tab.finger_move(eyes.canvas, across, down)
        :space => for _ in 0..12 { tab.press("right") }
      }

      wait(70ms)
    }

    match holder {
      :mouse => tab.pointer_up()
      :finger => tab.finger_up()
      :space => tab.key_up("space")
    }

    wait(140ms)
    expect tab.texts(numbers).sorted() == ["2", "3", "4", "5", "6"]
    press_key(tab, "u")
    expect tab.count(numbers) == 6
  }
}

test "the button is in view below the dish, which keeps its size whatever the hint says" {
  set_time_limit(8m)
  (width, height) = each((1280, 720), (960, 576), (860, 600), (390, 780), (320, 568))
  tab = open_empty_dish()
  tab.click("Pause")
  draw_rod(tab, 0.0, 0.0)
  tab.resize(width, height)
  wait(140ms)
  dish = tab.bounding_box(eyes.canvas)
  rinse_cell(tab, "1")
  for tool in Tool.all {
    tab.click(tool.label)
    box = tab.bounding_box(undo)
    expect tab.bounding_box(eyes.canvas) == dish and not tab.overflows_horizontally(css("html"))
    expect box.x + box.width <= F64(width) and box.y + box.height <= F64(height)
    expect not tab.bounding_boxes(css("canvas, .hint, .toolbar")).any(part => part.overlaps(box))
  }
}

test "an undo that's refused says why, and the dish plays on" {
  set_time_limit(4m)
  notice =
    "The cell can't come back, because another cell has taken its place, and can't be nudged aside."
  tab = open_empty_dish()
  draw_rod(tab, 0.0, 0.0)
  rinse_cell(tab, "1")
  choose(tab, "Draw")
  point_at(tab, 0.0, -20.0)
  tab.pointer_down()
  point_at(tab, 0.0, 20.0)
  tab.pointer_up()
  wait(140ms)
  expect not tab.is_visible(notice)
  choose(tab, undo)
  expect tab.is_visible(notice) and tab.is_visible(undo)

  // A key that's held repeats, and isn't tried again.
  tab.key_down("u")
  wait(9s)
  expect not tab.is_visible(notice)
  tab.key_repeat("u")
  wait(140ms)
  expect not tab.is_visible(notice)
  tab.key_up("u")
  expect tab.texts(css(".numbers span")) == ["2"]
  rinse_cell(tab, "2")
  expect tab.is_visible("No cells yet")
}
