// Turns lines into the spots that they cover. The middle of spot (x, y) is the point (x, y).
import shading { Vec2, vec2 }
import ./shape { Shape, Spot }

pub fn point_of(spot: Spot) -> Vec2 { vec2(F32(spot.x), F32(spot.y)) }

pub fn spot_at(point: Vec2) -> Spot {
  Spot { x: point.x.round().to_int_clamped(), y: point.y.round().to_int_clamped() }
}

// These are under a patch apart, and leave out `from` itself.
pub fn points_between(from: Vec2, to: Vec2) -> List<Vec2> {
  count = (to - from).length().to_int_clamped() + 1
  List.filled_by(count, k => from.mix(to, F32(k + 1) / F32(count)))
}

// The spots that a round brush covers along a path, in the order that it reaches them.
pub fn stroke(path: [Vec2], radius: F32) -> List<Spot> {
  var seen = Set<Spot>(), spots = List<Spot>()
  for k, to in path {
    for dab in points_between(path[max(k - 1, 0)], to) {
      for spot in disc(dab, radius) {
        if seen.add(spot) { spots.push(spot) }
      }
    }
  }

  spots
}

pub fn disc(center: Vec2, radius: F32) -> List<Spot> {
  spots_between(center - radius, center + radius)
    .filter(spot => (point_of(spot) - center).length() < radius)
}

// The spots that these ones shut off from the outside.
pub fn enclosed_by(wall: [Spot]) -> List<Spot> {
  first = point_of(wall.first() else return [])
  var low = first, high = first
  for spot in wall {
    (low, high) = (low.min(point_of(spot)), high.max(point_of(spot)))
  }

  // The floor's first spot is beyond the wall's corner, so it's outside.
  taken = Set.of(wall)
  floor = spots_between(low - 1, high + 1).filter(spot => not taken.has(spot))
  outside = Set.of(floor[..1] + Shape(floor[..1]).adjoining(floor))
  floor.filter(spot => not outside.has(spot))
}

fn spots_between(low: Vec2, high: Vec2) -> List<Spot> {
  (first, last) = (spot_at(low), spot_at(high))
  var spots = List<Spot>()
  for y in first.y..=last.y {
    for x in first.x..=last.x { spots.push(Spot { x, y }) }
  }

  spots
}

pub fn middle_of(spots: [Spot]) -> Vec2 {
  vec2(F32(spots.sum(spot => spot.x)), F32(spots.sum(spot => spot.y))) / F32(max(spots.size, 1))
}
