// Helpers for tests that look at the page.
import test_tabs { BrowserTab, TestColor, css, open_blank_tab, wait }

pub const canvas = css("canvas")

// The GPU is drawn in software, so nothing is drawn until a test looks.
pub fn open_dish(is_phone: Bool = false) -> BrowserTab {
  tab = open_blank_tab()
  tab.add_gpu()
  if is_phone {
    tab.add_touch_screen()
    tab.resize(390, 780)
  } else {
    tab.resize(960, 576)
  }

  tab.set_frame_rate(15)
  tab.set_gpu_drawing(false)
  tab.visit("/")
  tab
}

pub fn look(tab: BrowserTab) {
  tab.set_gpu_drawing(true)
  wait(140ms)
  tab.set_gpu_drawing(false)
}

// The pixel that shows a place in the dish, which is at least 150 by 110 patches.
fn pixel_of(tab: BrowserTab, x: F64, y: F64) -> (F64, F64) {
  box = tab.bounding_box(canvas)
  scale = min(box.width / 150.0, box.height / 110.0)
  (box.width / 2.0 + x * scale, box.height / 2.0 + y * scale)
}

pub fn color_at(tab: BrowserTab, x: F64, y: F64) -> TestColor {
  (across, down) = pixel_of(tab, x, y)
  tab.color_at(canvas, across, down)
}

// The colors at each patch along a level line.
pub fn colors_along(tab: BrowserTab, xs: [Int], y: F64) -> List<TestColor> {
  xs.map(x => color_at(tab, F64(x), y))
}

pub fn is_min_d(color: TestColor) -> Bool { color.g > 110 and color.g > color.r + 50 }
pub fn is_min_e(color: TestColor) -> Bool { color.r > 130 and color.r > color.g + 50 }
pub fn is_dark(color: TestColor) -> Bool { max(color.r, color.g) < 60 }

pub fn is_gold(color: TestColor) -> Bool {
  color.r > 200 and color.g > 160 and color.b < color.g - 25
}

pub fn brightness(color: TestColor) -> Int { color.r + color.g + color.b }

// Clicks a control, and waits until the page shows what that did.
pub fn choose(tab: BrowserTab, label: Str) {
  tab.click(label)
  wait(140ms)
}

pub fn press_key(tab: BrowserTab, key: Str) {
  tab.press(key)
  wait(140ms)
}

pub fn open_empty_dish() -> BrowserTab {
  tab = open_dish()
  choose(tab, "An empty dish")
  tab
}

pub fn point_at(tab: BrowserTab, x: F64, y: F64) {
  (across, down) = pixel_of(tab, x, y)
  tab.point_at(canvas, across, down)
}

pub fn hold(tab: BrowserTab, x: F64, y: F64, time: Duration) {
  point_at(tab, x, y)
  tab.pointer_down()
  wait(time)
  tab.pointer_up()
  wait(70ms)
}

// Draws a level rod, which reaches 18.8 patches each way from this middle.
pub fn draw_rod(tab: BrowserTab, x: F64, y: F64) {
  point_at(tab, x - 12.0, y)
  tab.pointer_down()
  point_at(tab, x + 12.0, y)
  tab.pointer_up()
  tab.hover(css("h1"))
  wait(70ms)
}

// Goes straight from each point to the next, in a frame each.
pub fn draw_line(tab: BrowserTab, path: [(F64, F64)]) {
  for k, (x, y) in path {
    point_at(tab, x, y)
    if k == 0 { tab.pointer_down() }
    wait(70ms)
  }

  tab.pointer_up()
  wait(70ms)
}

// The pixel of the picture at which a cell shows this number.
pub fn pixel_of_cell(tab: BrowserTab, number: Str) -> (F64, F64) {
  (dish, box) = (tab.bounding_box(canvas), tab.bounding_box(css(".numbers span", text: number)))
  (box.x + box.width / 2.0 - dish.x, box.y + box.height / 2.0 - dish.y)
}

// A click at a pixel of the picture.
pub fn tap(tab: BrowserTab, across: F64, down: F64) {
  tab.point_at(canvas, across, down)
  tab.pointer_down()
  tab.pointer_up()
  wait(140ms)
}

// Picks Rinse, and touches the cell that shows this number.
pub fn rinse_cell(tab: BrowserTab, number: Str) {
  tab.press("4")
  (across, down) = pixel_of_cell(tab, number)
  tap(tab, across, down)
}
