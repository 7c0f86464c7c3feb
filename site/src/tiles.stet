// Lays the cells out as numbers that shaders can read: a rectangle of texels for each cell.
import gpu
import shading { Quad, Vec2, direction, vec2 }
import ./body { Body, Pose }
import ./cell { Cell }
import ./dish { usual_dose }
import ./figure { point_of }
import ./threads { Thread }
import ./world { World }

// The proteins are measured in usual doses of MinD. `visits` is the time average of attached MinD,
// where 1.0 is that of the whole lining.
pub data Texel { cover: F32, stuck: F32, pairs: F32, free_d: F32, free_e: F32, visits: F32 }
pub Texel is vector

// A cell's texels start at `first`, and the first of them is at `corner` in its own lattice.
pub data Tile { pose: Pose, corner: Vec2, first: i32, width: i32, height: i32, is_chosen: Bool }

pub data Sheet { tiles: List<Tile> = [], texels: List<Texel> = [], threads: List<Thread> = [] }

pub fn sheet_of(world: World, chosen: Int?) -> Sheet {
  var sheet = Sheet {}
  for id, cell in world.dish.cells {
    if world.bodies.get(id) is some(body) {
      sheet.add(cell, body, id == chosen and world.bodies.size > 1)
    }
  }

  sheet
}

fn Sheet.add(edit self, cell: Cell, body: Body, is_chosen: Bool) {
  bounds = body.outline.bounds
  tile = Tile {
    pose: body.pose,
    corner: point_of(bounds.corner),
    first: i32(@texels.size),
    width: i32(bounds.width),
    height: i32(bounds.height),
    is_chosen,
  }

  @tiles.push(tile)
  @threads.append(threads.threads_of(cell, tile))

  scale = 1 / F32(usual_dose.min_d)
  for number, at in body.nearest {
    patch = cell.stock.patches[at]
    @texels.push(Texel {
      cover: body.outline.cover[number] - body.groove.dent_at(number),
      stuck: F32(patch.stuck) * scale,
      pairs: F32(patch.pairs) * scale,
      free_d: F32(patch.free(:min_d)) * scale,
      free_e: F32(patch.free(:min_e)) * scale,
      visits: visits_at(cell, at),
    })
  }
}

fn visits_at(cell: Cell, at: Int) -> F32 {
  if cell.watch is some(watch) and watch.overall > 0 {
    return F32(watch.exposure[at]) / F32(watch.overall)
  }

  1
}

// The quad stops a texel short on each side, so that `sample` never reads another cell's.
pub fn Tile.quad(self) -> Quad {
  half = vec2(F32(@width) - 1, F32(@height) - 1) / 2
  turn = direction(@pose.angle)
  Quad {
    center: @pose.to_dish(@corner + half),
    across: turn * (half.x - 1),
    down: turn.perpendicular() * (half.y - 1),
  }
}

// Blends the nine texels round a point in the cell's lattice, with a curve that leaves no creases.
pub fn Tile.sample(self, texels: gpu.Buffer<Texel>, point: Vec2) -> Texel {
  offset = point - @corner
  nearest = offset.map(shading.round)
  part = offset - nearest
  x = i32(nearest.x.to_int_clamped(1, 9999))
  y = i32(nearest.y.to_int_clamped(1, 9999))
  middle = @first +% y *% @width +% x
  blend(
    row(texels, middle -% @width, part.x),
    row(texels, middle, part.x),
    row(texels, middle +% @width, part.x),
    part.y,
  )
}

fn row(texels: gpu.Buffer<Texel>, middle: i32, part: F32) -> Texel {
  blend(texel(texels, middle -% 1), texel(texels, middle), texel(texels, middle +% 1), part)
}

fn texel(texels: gpu.Buffer<Texel>, number: i32) -> Texel {
  texels.items().get(number)
    else Texel { cover: 0, stuck: 0, pairs: 0, free_d: 0, free_e: 0, visits: 0 }
}

// A quadratic B-spline, for `part` from -0.5 to 0.5.
fn blend(before: Texel, middle: Texel, after: Texel, part: F32) -> Texel {
  before * (0.5 * (0.5 - part).powi(2))
    + middle * (0.75 - part * part)
    + after * (0.5 * (0.5 + part).powi(2))
}
