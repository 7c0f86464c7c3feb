// The page's state, and the loop that steps the lab and draws it. Handlers leave orders here, which
// the loop carries out before the next frame.
import browser
import gpu
import graphics
import widgets/toasts
import ./hand { Tool }
import ./lab { Lab, Order, Settings, Speed }
import ./labels { Label }
import ./notes { Notes }
import ./picture
import ./specimens { Slide }
import ./world { steps_a_second }

const step_ms = 1000.0 / F64(steps_a_second)
const notes_ms = 60.0

// On a slow machine the world slows down, and the page keeps answering.
const most_steps_a_frame = 4

pub var has_gpu: Bool? = none
pub var settings = Settings {}
pub var latest = Notes()
pub var slide: Slide? = none  // The one that's showing, until it's pressed on.
pub var has_kept_dish = false
pub var has_rinsed_cell = false
pub var cells_grow = false  // The switch of the dish in view.
pub var shows_record = false
pub var numbers: List<Label> = []
pub var veil: F32 = 0  // How far the picture has faded.
var orders: List<Order> = []

pub fn send(order: Order) { @orders.push(order) }
pub fn set_tool(tool: Tool) { @settings.tool = tool }
pub fn set_speed(speed: Speed) { @settings.speed = speed }
pub fn show_averages(is_shown: Bool) { @settings.shows_averages = is_shown }
pub fn set_fills(fills: Bool) { @settings.fills = fills }
pub fn toggle_record() { @shows_record = not @shows_record }

// The switch moves at once, and doesn't wait for the loop to report back.
pub fn set_growth(is_on: Bool) {
  @cells_grow = is_on
  send(:set_growth(is_on))
}

// A browser may take its GPU away, as after a long sleep, and then have none for a while.
task find_gpu {
  loop {
    @has_gpu = await gpu.start()
    if @has_gpu == true {
      await gpu.lost()
      @has_gpu = none
    }

    await sleep(2s)
  }
}

// The lab keeps nothing on the GPU, so it outlives one.
pub fn play(canvas: HTMLCanvasElement) {
  var last_frame = await Window.next_frame(), unspent = step_ms / 4.0
  var lab = Lab(fit(canvas)), next_notes = last_frame
  loop {
    now = await Window.next_frame()
    unspent = min(unspent + now - last_frame, (F64(most_steps_a_frame) + 0.25) * step_ms)
    last_frame = now
    lab.resize(fit(canvas))
    if not @orders.is_empty() {
      for order in replace(edit @orders, []) {
        lab.obey(order, @settings) catch why { toasts.show(notes.sentence_on(why), duration: 8s) }
      }
    }

    while unspent >= step_ms {
      lab.step(@settings)
      unspent -= step_ms
    }

    if now >= next_notes {
      @latest = notes.notes_on(lab.world, lab.hand, lab.chosen)
      (@slide, @has_kept_dish) = (lab.tour.slide, lab.kept is not none)
      (@cells_grow, @has_rinsed_cell) = (lab.world.cells_grow, lab.world.dish.rinsed is not none)
      next_notes = now + notes_ms
    }

    // The numbers move with the picture, so they're set for every frame.
    (@numbers, @veil) = (labels.labels_on(lab.world), lab.tour.veil)
    if @has_gpu == true { picture.draw(lab, canvas) }
  }
}

// Gives the canvas as many pixels as it covers, and returns its width over its height.
fn fit(canvas: HTMLCanvasElement) -> F32 {
  graphics.resize_to_display(canvas)
  F32(max(canvas.width, 1)) / F32(max(canvas.height, 1))
}
