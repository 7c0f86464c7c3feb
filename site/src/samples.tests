// Shapes for tests to share.
import shading { Vec2 }
import ./figure
import ./shape { Shape, Spot, pieces }

pub fn spots_where(width: Int, height: Int, is_inside: fn(Int, Int) -> Bool) -> List<Spot> {
  var spots = List<Spot>()
  for y in 0..height {
    for x in 0..width {
      if is_inside(x, y) { spots.push(Spot { x, y }) }
    }
  }

  spots
}

pub fn box(width: Int, height: Int) -> List<Spot> { spots_where(width, height, (_, _) => true) }

// What the brush covers along a path.
pub fn stroke_along(path: [Vec2]) -> List<Spot> { figure.stroke(path, 6.8) }

pub fn is_one_piece(spots: [Spot]) -> Bool { pieces(spots.size, Shape(spots).links).count == 1 }
