// The golden threads that show a cell making up its mind. Each candidate that's a clear low gets a
// faint one, and the lowest gets a dashed one, whose gaps close as it holds.
import gpu
import shading { Quad, Rgba, Vec2, fract, smoothstep }
import ./cell { Cell }
import ./cuts { Cut }
import ./figure { point_of }
import ./palette { gold }
import ./shape { Shape }
import ./stain { Scope, line }
import ./tiles { Texel, Tile }
import ./watch { patience }

const most_rivals = 14

// How far a thread runs on past the cell's edge, in patches.
const overshoot: F32 = 1.5

// The ends are in the cell's lattice. `solid` is the share of each dash that's drawn, and `width`
// is in patches.
pub data Thread { tile: Tile, from: Vec2, to: Vec2, light: F32, width: F32, solid: F32 = 1 }

pub fn threads_of(cell: Cell, tile: Tile) -> List<Thread> {
  if cell.wall is some(wall) {
    width = 0.3 + smoothstep(0, 500, F32(wall.age)) * 0.25
    return stretches_of(wall.cut, cell.shape)
      .map(((from, to)) => Thread { tile, from, to, light: 1, width })
  }

  watch = cell.watch else return []
  var lows = List<Int>(), threads = List<Thread>()
  for at, candidate in watch.candidates {
    if candidate.low_for > 0 { lows.push(at) }
  }

  lows.sort_by(at => watch.candidates[at].average)
  lows.truncate(most_rivals + 1)
  for rank, at in lows {
    candidate = watch.candidates[at]
    held = min(F32(candidate.low_for) / F32(patience), 1)
    appeared = smoothstep(0, 0.15, held)
    faint = appeared * (1 - held * 0.7) * 0.5 / F32(rank + 1).sqrt()
    for (from, to) in stretches_of(candidate.cut, cell.shape) {
      threads.push(
        if rank == 0 {
          Thread { tile, from, to, light: appeared, width: 0.28, solid: 0.3 + held * 0.7 }
        } else {
          Thread { tile, from, to, light: faint, width: 0.1 }
        }
      )
    }
  }

  threads
}

// The ends of each stretch where a cut's line severs the cell. One line from end to end would also
// mark any arm in between that the cut spares.
fn stretches_of(cut: Cut, body: Shape) -> List<(Vec2, Vec2)> {
  normal = point_of(cut.facing).normalize_or_zero()
  along = normal.perpendicular()
  var offset: F32 = 0, crossings = List<F32>()
  for link in cut.severed {
    crossing = point_of(body.spots[link.a]).mix(point_of(body.spots[link.b]), 0.5)
    offset += crossing.dot(normal) / F32(cut.severed.size)
    crossings.push(crossing.dot(along))
  }

  crossings.sort_with((a, b) => a < b)
  var stretches = List<(Vec2, Vec2)>(), start = crossings[0]
  for k, end in crossings {
    next = crossings.get(k + 1)
    if next is some(beyond) and beyond - end < 2 * overshoot { continue }
    stretches.push(
      (normal * offset + along * (start - overshoot), normal * offset + along * (end + overshoot))
    )
    start = next else end
  }

  stretches
}

pub fn Thread.quad(self) -> Quad {
  Quad.stroke(@tile.pose.to_dish(@from), @tile.pose.to_dish(@to), 2.5)
}

pub fn Thread.color_at(self, place: Vec2, texels: gpu.Buffer<Texel>, scope: Scope) -> Rgba {
  point = @tile.pose.to_cell(place)
  heading = (@to - @from).normalize_or_zero()
  (along, aside) = ((point - @from).dot(heading), (point - @from).cross(heading))
  within = smoothstep(-1, 0, min(along, (@to - @from).length() - along))
  on_cell = smoothstep(0.2, 0.42, @tile.sample(texels, point).cover)

  dash = smoothstep(@solid + 0.1, @solid, (fract(along / 2.2 - scope.seconds * 0.5) * 2 - 1).abs())
  core = line(aside, max(@width, scope.pixel * 0.7)) * dash
  halo = line(aside, @width * 2.4) * @width * 0.7
  (gold + core * @width * 0.5).with_alpha(min(core + halo, 1) * @light * within * on_cell)
}
