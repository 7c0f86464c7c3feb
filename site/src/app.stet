// The page: the dish, its tools, and a notebook beside it.
import browser
import shading { Vec2, vec2 }
import widgets/shortcuts
import widgets/tooltips
import ./controls { Slides, Toolbar }
import ./notebook { CellPage, DishPage }
import ./session

var keys = shortcuts.Listener()

view Page() {
  <main
    class="lab dark"
    on.keydown={if @keys.press(event, controls.commands) is some(id) { controls.run(id) }}
  >
    <header>
      <h1>"Finding the Cell's Middle"</h1>
      <p>
        <b class="min_d">"MinD"</b>
        " sticks to a cell's lining, and "
        <b class="min_e">"MinE"</b>
        " pries it loose. The place that their waves visit least becomes "
        <b class="wall">"the dividing wall"</b>
        "."
      </p>
    </header>
    <div class="bench">
      <Dish/>
      <p class="hint" role="status">
        if session.has_gpu == false {
          "This page needs WebGPU."
        } else if session.latest.is_full and session.settings.tool == :draw {
          "The dish is full. Rinse a cell away to make room."
        } else {
          {session.settings.tool.hint}
        }
      </p>
      <Toolbar/>
    </div>
    <aside>
      <Slides/>
      <CellPage cell={session.latest.chosen}/>
      <DishPage notes={session.latest}/>
    </aside>
    <tooltips.Tooltips/>
  </main>
}

view Dish() {
  <canvas
    role="img"
    aria-label="A dish of cells, with waves of protein sweeping through them"
    on.mount={await session.play(element)}
    on.pointerdown={if event.button == 0 { session.send(:press(point_of(event))) }}
    on.pointermove={session.send(:move(point_of(event)))}
    on.pointerup={session.send(:release)}
    on.pointercancel={session.send(:release)}
    on.pointerleave={session.send(:leave)}
  ></canvas>
}

fn point_of(event: PointerEvent) -> Vec2 {
  vec2(F32(event.x / max(event.width, 1.0)), F32(event.y / max(event.height, 1.0)))
}
