// The page: the dish, its tools, and a notebook beside it.
import browser
import shading { Vec2, vec2 }
import widgets/shortcuts
import widgets/toasts
import widgets/tooltips
import ./controls { Slides, Toolbar, UndoRinse }
import ./divisions { RecordPage }
import ./lab { Order }
import ./notebook { CellPage, DishPage }
import ./session
import ./stain

var keys = shortcuts.Listener()

view Page() {
  <main
    class="lab dark"
    on.keydown={
      id = @keys.press(event, controls.commands) else return

      // An undo that's refused is slow to work out, so a key that's held only asks once.
      if id != :undo_rinse or not event.repeat { controls.run(id) }
    }
  >
    <header>
      <h1>"Finding the Cell's Middle"</h1>
      <p>
        <b class="min_d">"MinD"</b>
        " sticks to a cell's lining, and "
        <b class="min_e">"MinE"</b>
        " pries it loose. The place that their waves visit least becomes "
        <b class="wall">"the dividing wall"</b>
        "."
      </p>
    </header>
    <div class="bench">
      <Dish/>
      <AveragesKey is_shown={session.settings.shows_averages}/>
      <div class="hint-row">
        <p class="hint" role="status">
          if session.has_gpu == false {
            "This page needs WebGPU."
          } else if session.latest.is_full and session.settings.tool == :draw {
            "The dish is full. Rinse a cell away to make room."
          } else if session.settings.tool.protein() is some(protein)
              and session.latest.flasks.of(protein) == 0 {
            "The {protein.label} flask is empty. Rinsing a cell refills it."
          } else {
            {session.settings.tool.hint}
          }
        </p>
        if session.has_rinsed_cell { <UndoRinse/> }
      </div>
      <Toolbar/>
    </div>
    <aside>
      <Slides/>
      if session.shows_record {
        <RecordPage rows={session.latest.record}/>
      } else {
        <CellPage cell={session.latest.chosen}/>
        <DishPage notes={session.latest}/>
      }
    </aside>
    <toasts.ToastList/>
    <tooltips.Tooltips/>
  </main>
}

// It keeps its room while it's hidden. Otherwise the dish would change size with the view.
view AveragesKey(is_shown: Bool) {
  colors = stain.chart_scale()

  <div class="key" class.unused={not is_shown} role="group" aria-label="Key to the averages">
    <span>"Least visited"</span>
    <svg
      viewBox="0 0 {colors.size} 1"
      preserveAspectRatio="none"
      role="img"
      aria-label="from orange, through dark blue, to blue-green"
    >
      for at, color in colors key at {
        (red, green, blue) = (color.r * 255, color.g * 255, color.b * 255)
        <rect x={at} width="1" height="1" fill="rgb({red.round()} {green.round()} {blue.round()})"/>
      }
    </svg>
    <span>"Most visited"</span>
    <p>"A low near a tip may be too close to the end for a wall."</p>
  </div>
}

// What can hold a tool down on the dish.
type Holder = pointer(id: Int) | keyboard

// An arrow key moves the tool by this share of the picture.
const key_stride: F32 = 1.0 / 60.0

view Dish() {
  // While one holder is down, any other is ignored. Otherwise a line would jump between fingers.
  var holder: Holder? = none
  var point = vec2(0.5, 0.5)

  fn pass_on(from: Holder, order: Order) {
    if @holder is some(other) and other != from { return }
    match order {
      :press(to) => (@holder, @point) = (from, to)
      :move(to) => @point = to.map(shading.saturate)
      :release => @holder = none
      else => {}
    }

    session.send(order)
  }

  fn press(from: Holder, at: Vec2) {
    if @holder is none { pass_on(from, :press(at)) }
  }

  fn press_key(event: KeyEvent) {
    if event.ctrl or event.alt or event.meta { return }
    if event.key == " " {
      press(:keyboard, @point)
    } else {
      heading = heading_of(event.key) else return
      pass_on(:keyboard, :move(@point + heading * key_stride))
    }

    event.prevent_default()
  }

  // A click doesn't give it the focus, or a shortcut would then bring up the hint about keys.
  <canvas
    role="application"
    tabindex="0"
    aria-label="A dish of cells, with waves of protein sweeping through them"
    aria-describedby="dish-keys"
    on.mount={await session.play(element)}
    on.mousedown={event.prevent_default()}
    on.pointerdown={if event.button == 0 { press(:pointer(event.id), point_of(event)) }}
    on.pointermove={pass_on(:pointer(event.id), :move(point_of(event)))}
    on.pointerup={pass_on(:pointer(event.id), :release)}
    on.pointercancel={pass_on(:pointer(event.id), :release)}
    on.pointerleave={pass_on(:pointer(event.id), :leave)}
    on.keydown={press_key(event)}
    on.keyup={
      if event.key == " " { pass_on(:keyboard, :release) }
      if event.key == "Tab" { pass_on(:keyboard, :move(@point)) }
    }
    on.blur={
      pass_on(:keyboard, :release)
      pass_on(:keyboard, :leave)
    }
  ></canvas>
  <p id="dish-keys">"The arrow keys move the tool. Hold Space to use it."</p>
  if session.has_gpu == true { <Numbers/> }
}

view Numbers() {
  <div
    class="numbers"
    role="group"
    aria-label="The cells' numbers"
    style.opacity={1 - session.veil}
  >
    for label in session.numbers {
      <span style.left="{label.at.x * 100}%" style.top="{label.at.y * 100}%">"{label.id}"</span>
    }
  </div>
}

fn heading_of(key: Str) -> Vec2? {
  match key {
    "ArrowLeft" => vec2(-1, 0)
    "ArrowRight" => vec2(1, 0)
    "ArrowUp" => vec2(0, -1)
    "ArrowDown" => vec2(0, 1)
    else => none
  }
}

fn point_of(event: PointerEvent) -> Vec2 {
  vec2(F32(event.x / max(event.width, 1.0)), F32(event.y / max(event.height, 1.0)))
}
