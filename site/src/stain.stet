// How a cell looks under the microscope, with MinD stained blue-green and MinE pink.
import gpu
import graphics { Fragment }
import shading {
  Rgb, Rgba, Vec2, clamp, direction, exp, fract, ln, noise, rgb, saturate, smoothstep, vec2,
}
import ./palette { envelope, gold, min_d_color, min_e_color }
import ./tiles { Texel, Tile }
import ./watch { clear_percent }

const contested = rgb(0.13, 0.2, 1)
const cytoplasm = rgb(0.003, 0.005, 0.022)

// `pixel` is the width of one of the screen's pixels, in patches. As `averaging` goes from 0.0 to
// 1.0, the waves give way to their time average.
pub data Scope { seconds: F32, pixel: F32, averaging: F32 }

// The light that the attached proteins give off. It passes through violet as MinE takes over,
// since an even mix of their own colors would be gray.
pub fn glow_of(texel: Texel) -> Rgb {
  attached = max(texel.stuck + texel.pairs, 0)
  prying = texel.pairs / (attached + 0.06)
  hue = min_d_color
    .mix(contested, smoothstep(0.13, 0.33, prying))
    .mix(min_e_color * 2.6, smoothstep(0.28, 0.66, prying))
  hue * (attached * (0.25 + attached * 0.75)) + rgb(0, 0.02, 0.16) * min(attached, 0.3)
}

// How far inside the edge a place is, in patches. This undoes the outline's blur.
pub fn depth_of(cover: F32) -> F32 {
  limited = clamp(cover, 0.001, 0.999)
  1.25 * ln(limited / (1 - limited))
}

// The color is premultiplied, so that a cell can both hide the dish and light it.
pub fn color_at(pixel: Fragment, tile: Tile, texels: gpu.Buffer<Texel>, scope: Scope) -> Rgba {
  point = tile.pose.to_cell(pixel.position_2d())
  texel = tile.sample(texels, point)
  depth = depth_of(texel.cover)
  (across, down) = pixel.gradients_of(vec2(depth, 0))
  chart = chart_of(texel.visits, pixel.width_of(_ => texel.visits))
  inward = vec2(across.x, down.x).normalize_or_zero()

  // The lining curves away at the edge, so the eye looks through more of it there.
  glow = glow_of(texel) * (1 - scope.averaging * 0.85)
  edge_on = exp(-max(depth - 0.4, 0) * 1.3)
  body =
    interior(point, texel, scope) + glow * (0.62 + edge_on * 1.1) + molecules(point, texel, scope)
  glint = saturate(inward.dot(vec2(0.55, 0.83))).powi(6) * line(depth - 1.7, 0.55) * 0.1
  skin = line(depth - 0.1, max(0.2, scope.pixel * 0.8))
  lit = body * (1 - scope.averaging * 0.9)
    + chart * scope.averaging
    + envelope * (glint + edge_on * 0.035)
    + (envelope * 0.55 + glow * 1.2) * skin

  inside = smoothstep(-scope.pixel, scope.pixel, depth + 0.15)
  shadow = smoothstep(-4.5, 0, depth).powi(2) * 0.45
  mark = if tile.is_chosen { line(depth + 1.3, scope.pixel * 0.9) * 0.5 } else { 0 }
  (expose(lit) * inside + envelope * mark).with_alpha(max(inside, shadow))
}

// A contour map of the time average, which is orange where that's low enough to divide. `blur` is
// how much it changes across one pixel.
fn chart_of(visits: F32, blur: F32) -> Rgb {
  clear = F32(clear_percent) / 100
  height = saturate((visits - 0.65) / 0.75)
  land = rgb(0.004, 0.008, 0.07).mix(rgb(0.005, 0.3, 0.4), height.powi(2))
  valley = rgb(0.32, 0.035, 0.025).mix(rgb(1, 0.26, 0.02), smoothstep(clear, 0.6, visits))
  width = blur * 0.7 + 0.0001
  contour = line((fract(visits * 10) - 0.5).abs() / 10 - 0.05, width) * smoothstep(0, 0.0005, blur)
  land.mix(valley, smoothstep(clear + width, clear - width, visits)) * (1 + contour * 0.8)
    + gold * (line(visits - clear, width) * 0.5)
}

// The map's colors as the screen shows them, from 60% of the lining's average to 140%.
pub fn chart_scale() -> List<Rgb> {
  List.filled_by(41, k => expose(chart_of(0.6 + F32(k) * 0.02, 0)).to_srgb())
}

// Lets bright colors fade gently toward white.
pub fn expose(light: Rgb) -> Rgb {
  spill = (light.r + light.g + light.b).powi(2) * 0.009
  (light + spill).map(amount => 1 - exp(-amount * 1.25))
}

pub fn line(distance: F32, width: F32) -> F32 { exp(-(distance / width).powi(2)) }

fn interior(point: Vec2, texel: Texel, scope: Scope) -> Rgb {
  grain = noise(point * 0.3 + scope.seconds * 0.1) + noise(point * 0.9 - scope.seconds * 0.15) * 0.5
  (cytoplasm + min_d_color * (texel.free_d * 0.004) + min_e_color * (texel.free_e * 0.005))
    * (0.6 + grain * 0.6)
}

// Specks that stand for molecules, in proportion to the counts. The attached ones are bright and
// still, and the free ones are dim and restless.
fn molecules(point: Vec2, texel: Texel, scope: Scope) -> Rgb {
  time = scope.seconds
  stuck = specks(point.rotate(direction(0.5)) / 1.25, texel.stuck * 0.8, 0, scope.pixel / 1.25)
  pairs = specks(point.rotate(direction(1.9)) / 1.3 + 40, texel.pairs * 1.8, 0, scope.pixel / 1.3)
  free_d = specks(point.rotate(direction(2.7)) / 2 + 80, texel.free_d * 0.6, time, scope.pixel / 2)
  free_e = specks(point.rotate(direction(4.1)) / 2 + 120, texel.free_e * 0.5, time, scope.pixel / 2)
  (min_d_color + 0.25) * (stuck * 0.6)
    + (min_e_color + 0.12) * (pairs * 0.9)
    + min_d_color * (free_d * 0.13)
    + min_e_color * (free_e * 0.17)
}

// There's room for one speck in each unit square, and `share` of the squares have one.
pub fn specks(point: Vec2, share: F32, time: F32, pixel: F32) -> F32 {
  square = point.map(shading.floor)
  seed = i32.wrap(square.x.to_int_clamped(-9999, 9999)) *% 3
    +% i32.wrap(square.y.to_int_clamped(-9999, 9999)) *% 7919
  (rank, x, y) = (shading.random(seed), shading.random(seed +% 1), shading.random(seed +% 2))
  wander = vec2((x * 40 + time * (1.5 + y * 2)).sin(), (y * 40 + time * (1.5 + x * 2)).sin())
  distance = (point - square - 0.5 - wander * 0.28).length()

  // A speck that's blurred to fill a pixel is dimmed to match.
  radius = clamp(pixel * 0.8, 0.1, 0.16)
  line(distance, radius) * smoothstep(rank, rank + 0.12, share) * (0.1 / radius)
}
