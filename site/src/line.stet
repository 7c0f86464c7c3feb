// A line that the brush draws. It starts on a cell or begins a new one, is extended as the brush
// moves, and is then finished and filled. If its cell divides meanwhile, it parts with the cell.
import shading { Vec2 }
import ./body { Pose }
import ./dish { usual_dose }
import ./figure
import ./jostle
import ./outline { Bounds, Outline }
import ./record
import ./shape { Shape, Spot }
import ./thickness
import ./world { World }

pub const brush_radius: F32 = 6.8

// A new cell needs this many free spots under the brush.
const smallest_cell = 80

// It's drawn on cell `id`, in that cell's lattice. `trail` is all that the brush has swept on its
// way to `tip`, and `began_with` are those of the cell's spots that the line didn't add.
pub type Line {
  pub readonly id: Int,
  tip: Vec2,
  began_with: Set<Spot> = Set(),
  trail: Set<Spot> = Set(),
}

// This is none if there's no cell there.
pub fn Line.on_cell_at(world: World, place: Vec2) -> Line? {
  id = try world.cell_at(place)
  tip = try world.bodies.get(id)?.pose.to_cell(place)
  Line { id, tip, began_with: Set.of(spots_of(world, id)) }
}

// This is none if there's too little room there.
pub fn Line.on_new_cell(edit world: World, place: Vec2) -> Line? {
  // Neighbors can break the dab into pieces, and only the one under the brush's middle is kept.
  middle = [figure.spot_at(place)]
  free = world.free_among(figure.disc(place, brush_radius), Pose {}, none)
  core = free.filter(spot => (figure.point_of(spot) - place).length() < 4)
  spots = middle + Shape(middle).adjoining(thickness.reachable(free, core))
  if spots.size < smallest_cell { return none }
  Line { id: world.add(spots, Pose {}), tip: place }
}

// The brush slides along the dish's sides, so a line goes on when the pointer strays outside.
pub fn Line.extend(edit self, edit world: World, place: Vec2) {
  to = world.bodies.get(@id)?.pose.to_cell(jostle.within_sides(place, world.size)) else return
  if (to - @tip).length() < 1.5 { return }
  swept = figure.stroke([@tip, to], brush_radius)
  @tip = to
  @trail.extend(swept)
  world.draw_on(@id, swept)
}

pub fn Line.finish(self, edit world: World) {
  if @trail.is_empty() { return }

  // A crack that's too narrow to see is closed, so that what looks joined is joined.
  world.draw_on(@id, world.bodies.get(@id)?.outline.spots() else return)

  // Likewise, a loop is closed if it looks closed.
  swept = @trail.keys()
  looks = Outline.of(swept, Bounds.around(swept)).spots()
  world.draw_on(@id, figure.enclosed_by(swept + looks))
}

// Gives the usual dose to the patches that this line added to its cell, which come after the rest.
pub fn Line.fill(self, edit world: World) { world.fill(@id, @began_with.size, usual_dose) }

pub fn Line.has_added(self, world: World) -> Bool {
  world.dish.cells.get(@id) is some(cell) and cell.shape.spots.size > @began_with.size
}

// ## When its cell divides

// The line's share of each daughter, with the one that's nearer the brush first. It's none unless
// the cell has divided.
pub fn Line.halves(self, world: World) -> (Line, Line)? {
  if world.dish.cells.has(@id) { return none }
  (first, second) = try record.daughters_of(@id, world.dish.record)
  if @distance_to(world, first) <= @distance_to(world, second) {
    (@on_daughter(world, first), @on_daughter(world, second))
  } else {
    (@on_daughter(world, second), @on_daughter(world, first))
  }
}

// She keeps her mother's lattice. The spots that went to her sister would be new to her.
fn Line.on_daughter(self, world: World, id: Int) -> Line {
  Line { ..self, id, began_with: Set.of(spots_of(world, id).filter(spot => @began_with.has(spot))) }
}

fn Line.distance_to(self, world: World, id: Int) -> F32 {
  spots_of(world, id).map(spot => (figure.point_of(spot) - @tip).length()).min()
    else panic("a cell has spots")
}

fn spots_of(world: World, id: Int) -> [Spot] {
  world.dish.cells.get(id)?.shape.spots else panic("it's in the dish")
}
