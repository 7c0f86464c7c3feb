// The smooth outline of a shape. Its spots are blurred, which rounds off the lattice's steps and a
// new daughter's corners, and the edge is drawn where the blur is one half.
import shading { Vec2, mix, vec2 }
import ./figure
import ./shape { Spot }

// The blur reaches this many spots, so the grid has that much room around the shape.
const blur_passes = 6
pub const edge: F32 = 0.5

// A rectangle of the lattice, whose spots are numbered row by row.
pub data Bounds { corner: Spot, width: Int, height: Int }

pub fn Bounds.around(spots: [Spot]) -> Bounds {
  (xs, ys) = (spots.map(spot => spot.x), spots.map(spot => spot.y))
  corner = Spot { x: (xs.min() else 0) - blur_passes, y: (ys.min() else 0) - blur_passes }
  Bounds {
    corner,
    width: (xs.max() else 0) + blur_passes + 1 - corner.x,
    height: (ys.max() else 0) + blur_passes + 1 - corner.y,
  }
}

pub fn Bounds.area(self) -> Int { @width * @height }

pub fn Bounds.number_of(self, spot: Spot) -> Int? {
  (x, y) = (spot.x - @corner.x, spot.y - @corner.y)
  if 0 <= x < @width and 0 <= y < @height { y * @width + x } else { none }
}

pub fn Bounds.spot(self, number: Int) -> Spot {
  Spot { x: @corner.x + number % @width, y: @corner.y + number / @width }
}

// `cover` runs from 0.0, well outside the shape, to 1.0, well inside it.
pub data Outline { bounds: Bounds, cover: List<F32> }

pub fn Outline.of(spots: [Spot], bounds: Bounds) -> Outline {
  var cover = List.filled(bounds.area(), F32(0))
  for spot in spots {
    if bounds.number_of(spot) is some(number) { cover[number] = 1 }
  }

  for _ in 0..blur_passes { cover = blurred(blurred(cover, 1), bounds.width) }

  Outline { bounds, cover }
}

// The rows run into each other here, but their ends are empty.
fn blurred(cover: [F32], stride: Int) -> List<F32> {
  List.filled_by(
    cover.size,
    k => ((cover.get(k - stride) else 0) + cover[k] + (cover.get(k + stride) else 0)) / 3,
  )
}

pub fn Outline.at(self, spot: Spot) -> F32 { @cover[@bounds.number_of(spot) else return 0] }

// The spots that are inside the edge.
pub fn Outline.spots(self) -> List<Spot> {
  var spots = List<Spot>()
  for number, cover in @cover {
    if cover > edge { spots.push(@bounds.spot(number)) }
  }

  spots
}

pub fn Outline.sample(self, point: Vec2) -> F32 {
  Spot { x, y } = figure.spot_at(point - 0.5)
  part = point - vec2(F32(x), F32(y))
  upper = mix(@at(Spot { x, y }), @at(Spot { x: x + 1, y }), part.x)
  lower = mix(@at(Spot { x, y: y + 1 }), @at(Spot { x: x + 1, y: y + 1 }), part.x)
  mix(upper, lower, part.y)
}

// For each spot in the bounds, the position in `spots` of one that's nearest. Colors are carried
// outward this way, so that they don't fade toward the edge when they're blended.
pub fn nearest_spots(spots: [Spot], bounds: Bounds) -> List<Int> {
  var nearest = List.filled(bounds.area(), -1), queue = Deque<Int>()
  for position, spot in spots {
    number = bounds.number_of(spot) else continue
    nearest[number] = position
    queue.push_back(number)
  }

  while queue.pop_front() is some(number) {
    for next in [number - 1, number + 1, number - bounds.width, number + bounds.width] {
      if nearest.get(next) != -1 { continue }
      nearest[next] = nearest[number]
      queue.push_back(next)
    }
  }

  nearest
}
