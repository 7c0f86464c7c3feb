// Shapes for tests to share.
import ./shape { Spot }

pub fn spots_where(width: Int, height: Int, is_inside: fn(Int, Int) -> Bool) -> List<Spot> {
  var spots = List<Spot>()
  for y in 0..height {
    for x in 0..width {
      if is_inside(x, y) { spots.push(Spot { x, y }) }
    }
  }

  spots
}

pub fn box(width: Int, height: Int) -> List<Spot> { spots_where(width, height, (_, _) => true) }
