// The page: it steps the world 60 times a second, and draws it on each frame.
import browser
import gpu
import graphics
import ./picture
import ./specimens
import ./world { World, steps_a_second }

const step_ms = 1000.0 / F64(steps_a_second)

var screen: HTMLCanvasElement? = none
var has_gpu: Bool? = none

// A browser may take its GPU away, as after a long sleep, and then have none for a while.
task find_gpu {
  loop {
    @has_gpu = await gpu.start()
    if @has_gpu == true {
      await gpu.lost()
      @has_gpu = none
    }

    await sleep(2s)
  }
}

// The world keeps nothing on the GPU, so it outlives one.
task play {
  run while @screen is some(canvas)

  var world = World()
  specimens.lay_out(edit world, :sampler)
  var last_frame = await Window.next_frame(), unspent = step_ms / 4.0
  loop {
    now = await Window.next_frame()

    // Steps are all the same length. A hidden tab gets no frames, so the gap is limited.
    unspent = min(unspent + now - last_frame, 4.25 * step_ms)
    last_frame = now
    graphics.resize_to_display(canvas)
    world.resize(F32(max(canvas.width, 1)) / F32(max(canvas.height, 1)))
    while unspent >= step_ms {
      world.step()
      unspent -= step_ms
    }

    if @has_gpu == true { picture.draw(world, canvas) }
  }
}

view Page() {
  <main>
    <canvas role="img" aria-label="A dish of cells" on.mount={@screen = element}></canvas>
    if @has_gpu == false { <p>"This page needs WebGPU."</p> }
  </main>
}
