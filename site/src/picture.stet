// Draws the world, from the dish upward.
import browser
import gpu
import graphics { Frame, RenderPass, Texture }
import shading { Camera2d, Rgb, Vec2, exp, noise, rgb, smoothstep, transparent, vec2 }
import ./lab { Lab }
import ./stain { Scope, line }
import ./threads { Thread }
import ./tiles { Texel, Tile }

const bench = rgb(0.0018, 0.0027, 0.0056)
const agar = rgb(0.004, 0.009, 0.02)
const glass = rgb(0.03, 0.06, 0.11)

// The glow is blurred, so it needs few pixels.
const glow_pixels = 144

pub fn draw(lab: Lab, canvas: HTMLCanvasElement) {
  world = lab.world
  var frame = Frame.new(canvas)
  camera = Camera2d { top_left: world.view * -0.5, size: world.view }
  scope = Scope {
    seconds: world.seconds(),
    pixel: camera.size.y / F32(frame.height),
    averaging: lab.averaging,
  }

  sheet = tiles.sheet_of(world, lab.chosen)
  (cells, texels) = (gpu.Buffer.of(sheet.tiles), gpu.Buffer.of(sheet.texels))
  glow = draw_glow(edit frame, camera, cells, texels)
  frame.render_to_screen(bench, (edit pass) => {
    pass.camera = camera
    draw_dish(edit pass, world.size, glow, scope)
    draw_cells(edit pass, cells, gpu.Buffer.of(sheet.threads), texels, scope)
    draw_rings(edit pass, lab, scope)
    veil = lab.tour.veil
    if veil > 0 { pass.fill_with_alpha(:alpha, _ => bench.with_alpha(veil)) }
  })
}

fn draw_dish(edit pass: RenderPass, size: Vec2, glow: Texture, scope: Scope) {
  pass.fill(pixel => {
    light = pixel.sample(glow, pixel.uv).rgb() * (1 - scope.averaging * 0.8)
    dish_color(pixel.position_2d(), size, light, scope)
  })
}

fn draw_cells(
  edit pass: RenderPass,
  cells: gpu.Buffer<Tile>,
  threads: gpu.Buffer<Thread>,
  texels: gpu.Buffer<Texel>,
  scope: Scope,
) {
  pass.draw_quads(
    cells,
    :premultiplied,
    tile => tile.quad(),
    (pixel, tile) => stain.color_at(pixel, tile, texels, scope),
  )
  pass.draw_quads(
    threads,
    :alpha,
    thread => thread.quad(),
    (pixel, thread) => thread.color_at(pixel.position_2d(), texels, scope),
  )
}

fn draw_rings(edit pass: RenderPass, lab: Lab, scope: Scope) {
  size = lab.world.size
  var rings = lab.world.ripples.map(ripple => ripple.ring())
  if lab.hand.tip() is some(tip) { rings.push(tip) }

  pass.draw_quads(
    gpu.Buffer.of(rings),
    :add,
    ring => ring.quad(),
    (pixel, ring) => ring.color_at(pixel.position_2d(), size, scope),
  )
}

// The light that the cells spill on the dish around them.
fn draw_glow(
  edit frame: Frame,
  camera: Camera2d,
  cells: gpu.Buffer<Tile>,
  texels: gpu.Buffer<Texel>,
) -> Texture {
  var glow = frame.render_to_texture(glow_pixels, glow_pixels, transparent, (edit pass) => {
    pass.camera = camera
    pass.draw_quads(
      cells,
      :add,
      tile => tile.quad(),
      (pixel, tile) => {
        texel = tile.sample(texels, tile.pose.to_cell(pixel.position_2d()))
        stain.expose(stain.glow_of(texel)).with_alpha(smoothstep(0.3, 0.7, texel.cover))
      },
    )
  })

  for stride in [vec2(1.4, 0), vec2(0, 1.4)] {
    glow = blurred(edit frame, glow, stride / camera.size)
  }

  glow
}

fn blurred(edit frame: Frame, source: Texture, stride: Vec2) -> Texture {
  frame.render_to_texture(glow_pixels, glow_pixels, transparent, (edit pass) => pass.fill(pixel => {
    var sum = shading.black
    for k in -8..=8 {
      sum += source.sample(pixel.uv + stride * F32(k)).rgb() * line(F32(k), 4)
    }

    sum / 7.1
  }))
}

// A shallow tray with a ruled floor. Dust on the floor catches the cells' light.
fn dish_color(place: Vec2, size: Vec2, glow: Rgb, scope: Scope) -> Rgb {
  corner = place.abs() - size / 2 + 9
  outside = corner.max(vec2(0, 0)).length() + min(max(corner.x, corner.y), 0) - 7.5

  from_rule = (place / 10).map(x => shading.abs(shading.fract(x + 0.5) - 0.5)) * 10
  rules = line(min(from_rule.x, from_rule.y), scope.pixel * 0.7)
  dust = stain.specks(place / 2.2, 0.3, scope.seconds * 0.2, scope.pixel / 2.2)
  lamp = 1.5 - (place / size).length_squared() * 2.4
  floor = agar * (
    lamp * (0.7 + noise(place * 0.05 + scope.seconds * 0.03) * 0.5 + rules * 0.4 + dust * 1.2)
  ) + glow * (0.3 + rules * 0.1 + dust * 0.9)

  rim = line(outside, 0.22) + exp(min(outside, 0) * 0.7) * 0.14
  bench.mix(floor + (glass + glow) * rim, smoothstep(0.5, 0.2, outside))
}
