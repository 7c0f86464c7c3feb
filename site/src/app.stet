// The page: the dish, its tools, and a notebook beside it.
import browser
import shading { Vec2, vec2 }
import widgets/shortcuts
import widgets/tooltips
import ./controls { Slides, Toolbar }
import ./lab { Order }
import ./notebook { CellPage, DishPage }
import ./session

var keys = shortcuts.Listener()

view Page() {
  <main
    class="lab dark"
    on.keydown={if @keys.press(event, controls.commands) is some(id) { controls.run(id) }}
  >
    <header>
      <h1>"Finding the Cell's Middle"</h1>
      <p>
        <b class="min_d">"MinD"</b>
        " sticks to a cell's lining, and "
        <b class="min_e">"MinE"</b>
        " pries it loose. The place that their waves visit least becomes "
        <b class="wall">"the dividing wall"</b>
        "."
      </p>
    </header>
    <div class="bench">
      <Dish/>
      <p class="hint" role="status">
        if session.has_gpu == false {
          "This page needs WebGPU."
        } else if session.latest.is_full and session.settings.tool == :draw {
          "The dish is full. Rinse a cell away to make room."
        } else {
          {session.settings.tool.hint}
        }
      </p>
      <Toolbar/>
    </div>
    <aside>
      <Slides/>
      <CellPage cell={session.latest.chosen}/>
      <DishPage notes={session.latest}/>
    </aside>
    <tooltips.Tooltips/>
  </main>
}

view Dish() {
  // While one pointer is down, any other is ignored. Otherwise a line would jump between fingers.
  var holder: Int? = none

  fn press(event: PointerEvent) {
    if event.button != 0 or @holder is not none { return }
    @holder = event.id
    session.send(:press(point_of(event)))
  }

  fn pass_on(event: PointerEvent, order: Order) {
    if @holder is some(id) and id != event.id { return }
    if order == :release { @holder = none }
    session.send(order)
  }

  <canvas
    role="img"
    aria-label="A dish of cells, with waves of protein sweeping through them"
    on.mount={await session.play(element)}
    on.pointerdown={press(event)}
    on.pointermove={pass_on(event, :move(point_of(event)))}
    on.pointerup={pass_on(event, :release)}
    on.pointercancel={pass_on(event, :release)}
    on.pointerleave={pass_on(event, :leave)}
  ></canvas>
}

fn point_of(event: PointerEvent) -> Vec2 {
  vec2(F32(event.x / max(event.width, 1.0)), F32(event.y / max(event.height, 1.0)))
}
