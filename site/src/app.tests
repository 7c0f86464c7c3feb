import test_tabs { BrowserTab, TestColor, css, open_blank_tab, open_tab, wait }

with test_tabs

const canvas = css("canvas")

// The GPU is drawn in software, so nothing is drawn until a test looks.
fn open_dish() -> BrowserTab {
  tab = open_blank_tab()
  tab.add_gpu()
  tab.resize(900, 600)
  tab.set_frame_rate(15)
  tab.set_gpu_drawing(false)
  tab.visit("/")
  tab
}

fn look(tab: BrowserTab) {
  tab.set_gpu_drawing(true)
  wait(140ms)
  tab.set_gpu_drawing(false)
}

// The pixel that shows a place in the dish, which is at least 150 by 110 patches.
fn pixel_of(tab: BrowserTab, x: F64, y: F64) -> (F64, F64) {
  box = tab.bounding_box(canvas)
  scale = min(box.width / 150.0, box.height / 110.0)
  (box.width / 2.0 + x * scale, box.height / 2.0 + y * scale)
}

fn color_at(tab: BrowserTab, x: F64, y: F64) -> TestColor {
  (across, down) = pixel_of(tab, x, y)
  tab.color_at(canvas, across, down)
}

// The colors at each patch along a level line.
fn colors_along(tab: BrowserTab, xs: [Int], y: F64) -> List<TestColor> {
  xs.map(x => color_at(tab, F64(x), y))
}

fn is_min_d(color: TestColor) -> Bool { color.g > 110 and color.g > color.r + 50 }
fn is_min_e(color: TestColor) -> Bool { color.r > 130 and color.r > color.g + 50 }
fn is_dark(color: TestColor) -> Bool { max(color.r, color.g) < 60 }

test "both proteins show in the round cell, and the dish beside it is dark" {
  tab = open_dish()
  wait(4s)
  look(tab)
  across_cell = colors_along(tab, List.filled_by(18, k => 8 + 3 * k), -14.0)
  expect across_cell.any(is_min_d) and across_cell.any(is_min_e)
  expect is_dark(color_at(tab, -66.0, -10.0))
}

test "a browser with no GPU is told so" {
  expect open_tab("/").is_visible("This page needs WebGPU.")
}
