import random
import shading { vec2 }
import ./body { Body, Pose }
import ./cuts
import ./figure
import ./necks { parts_over }
import ./shape { Spot }

// A stroke with two sharp bends, which is wide enough to have been drawn.
fn any_drawing(edit rng: random.Rng) -> List<Spot> {
  path = List.filled_by(4, _ => vec2(F32(rng.below(60)), F32(rng.below(60))))
  figure.stroke(path, 3 + F32(rng.float()) * 4)
}

fn necks_left_by(sides: [Bool], cell: Cell) -> Int {
  [true, false].sum(side => necks.widen(cell.spots_on(sides, side)).necks.size)
}

// Few cuts leave a thin neck, so it looks for one that does.
test "a cell is one body as its wall closes, and so is each daughter as she's born" (seed: u64) {
  set_time_limit(4m)
  var rng = random.new(seed)
  cell = Cell(any_drawing(edit rng))
  var walls = cuts.candidates(cell.shape)
  rng.shuffle(edit walls)
  walls.truncate(12)
  cut = walls.max_by(one => necks_left_by(one.sides(cell.shape), cell)) else return
  wall = Wall { cut, sides: cut.sides(cell.shape) }
  var mother = Body(cell.shape.spots, Pose {})
  mother.groove = Groove { dents: dents_of(wall, cell, mother.outline), depth: deepest }
  expect parts_over(mother, 0.47) == 1
  for side in [true, false] {
    expect parts_over(mother.daughter(cell.spots_on(wall.sides, side)), 0.47) == 1
  }
}
