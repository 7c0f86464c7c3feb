// The student's hand, and what each tool does while it's pressed on the dish.
import shading { Vec2, vec2 }
import ./body { Pose }
import ./dish { usual_dose }
import ./figure
import ./jostle
import ./outline { Bounds, Outline }
import ./palette
import ./patch { Protein }
import ./record
import ./ripples { Ring }
import ./shape { Shape, Spot }
import ./thickness
import ./world { World }

pub table Tool | label: Str  | hint: Str {
  draw         | "Draw"      | "Drag to draw a cell, or start inside one to add to it. A closed loop fills in."
  pour_min_d   | "Pour MinD" | "Hold over a cell to pour in MinD, which sticks where it has stuck before."
  pour_min_e   | "Pour MinE" | "Hold over a cell to pour in MinE, which pries MinD loose."
  rinse        | "Rinse"     | "Touch a cell to rinse it away. Its protein goes back in the flasks."
}

// What the tool pours, if it's a pipette.
pub table Tool.protein(self) -> Protein? {
  :pour_min_d => :min_d
  :pour_min_e => :min_e
  else        => none
}

const brush_radius: F32 = 6.8
const pipette_radius: F32 = 5

// A new cell needs this many free spots under the brush.
const smallest_cell = 80

// A line that's being drawn on a cell, in that cell's lattice. `trail` is all that the brush has
// swept on its way to `tip`, and `began_with` are the spots that the cell already had.
data Line { id: Int, tip: Vec2, began_with: Set<Spot> = Set(), trail: Set<Spot> = Set() }

// If `fills` is true, what's drawn gets the usual dose of both proteins.
pub type Hand {
  pub tool: Tool = :draw,
  pub fills: Bool = true,
  pub place: Vec2? = none,
  is_pressed: Bool = false,
  has_rinsed: Bool = false,  // Only the last cell can be brought back, so a press takes just one.
  line: Line? = none,
}

pub fn Hand.new() -> Hand { Hand {} }

pub spec fn Hand.has_line(self) -> Bool { @line is not none }
pub spec fn Hand.is_idle(self) -> Bool { not @is_pressed and @line is none }
pub spec fn Hand.may_rinse(self) -> Bool { @is_pressed and not @has_rinsed }

// The cell that a line is being drawn on.
pub fn Hand.drawn_on(self) -> Int? { @line?.id }

pub fn Hand.press(edit self, edit world: World, place: Vec2) {
  @release(edit world)
  (@place, @is_pressed, @has_rinsed) = (place, true, false)
  if @tool == :draw { @line = line_on_cell(world, place) }
  @work(edit world)
}

// Rinse doesn't wait for the next step, by when a quick drag may have passed its first cell.
pub fn Hand.move_to(edit self, edit world: World, place: Vec2) {
  if @is_pressed and @tool == :rinse { @rinse_between(edit world, @place else place, place) }

  @place = place
}

pub fn Hand.release(edit self, edit world: World) {
  @follow_division(edit world)
  if @is_pressed and @tool == :draw and @place is some(place) { @draw(edit world, place) }

  @is_pressed = false
  @end_line(edit world)
}

// Finishes and fills any line, as far as it has been drawn.
pub fn Hand.end_line(edit self, edit world: World) {
  claim if not old @has_line() { identical(world, old world) }

  @follow_division(edit world)
  line = @line.take() else return
  line.finish(edit world)
  if @fills { line.fill(edit world, line.id) }
}

// This is called 60 times a second, however fast the world is running.
pub fn Hand.work(edit self, edit world: World) {
  @follow_division(edit world)
  place = @place else return
  if not @is_pressed { return }
  match @tool {
    :draw => @draw(edit world, place)
    :pour_min_d => world.pour(place, pipette_radius, :min_d)
    :pour_min_e => world.pour(place, pipette_radius, :min_e)
    :rinse => @rinse_between(edit world, place, place)
  }
}

fn Hand.rinse_between(edit self, edit world: World, from: Vec2, to: Vec2) {
  if @has_rinsed { return }
  id = world.first_cell_between(from, to) else return

  // A key can pick Rinse in the middle of a line, whose cell would then come back unfilled.
  @follow_division(edit world)
  if @drawn_on() == id { @end_line(edit world) }
  world.rinse(id)
  @has_rinsed = true
}

// A Rinse that's held down on the bare dish could take a cell away again as soon as it came back.
pub fn Hand.stop_rinsing(edit self) {
  if @tool == :rinse { @is_pressed = false }
}

// Whether the line that's being drawn has added to this cell, and will fill that when it ends.
pub fn Hand.will_fill(self, world: World, id: Int) -> Bool {
  line = @line else return false
  spots = world.dish.cells.get(id)?.shape.spots else return false
  @fills and line.id == id and spots.any(spot => not line.began_with.has(spot))
}

// The ring that shows where the tool is.
pub fn Hand.tip(self) -> Ring? {
  at = try @place
  match @tool {
    :draw => Ring { at, radius: brush_radius, color: palette.envelope * 0.5 }
    :pour_min_d => Ring { at, radius: pipette_radius, color: palette.min_d_color }
    :pour_min_e => Ring { at, radius: pipette_radius, color: palette.min_e_color }
    :rinse => Ring { at, radius: 2, color: palette.envelope }
  }
}

// A line that didn't start on a cell begins a new one, at the first place that has room.
fn Hand.draw(edit self, edit world: World, place: Vec2) {
  if edit @line is some(line) {
    line.extend(edit world, place)
  } else {
    @line = start_cell(edit world, place)
  }
}

// If the line's cell has divided, it goes on in the daughter that's nearer the brush. Daughters
// keep their mother's lattice.
fn Hand.follow_division(edit self, edit world: World) {
  if edit @line is some(line)
      and not world.dish.cells.has(line.id)
      and record.daughters_of(line.id, world.dish.record) is some((first, second)) {
    is_on_first = line.distance_to(world, first) <= line.distance_to(world, second)
    line.id = if is_on_first { first } else { second }
    if @fills {
      line.fill(edit world, if is_on_first { second } else { first })
    }

    // The line may go on to spots that were her sister's, and those are new to her.
    line.began_with = Set.of(spots_of(world, line.id).filter(spot => line.began_with.has(spot)))
  }
}

fn line_on_cell(world: World, place: Vec2) -> Line? {
  id = try world.cell_at(place)
  tip = try world.bodies.get(id)?.pose.to_cell(place)
  Line { id, tip, began_with: Set.of(try world.dish.cells.get(id)?.shape.spots) }
}

fn start_cell(edit world: World, place: Vec2) -> Line? {
  // Neighbors can break the dab into pieces, and only the one under the brush's middle is kept.
  middle = [figure.spot_at(place)]
  free = world.free_among(figure.disc(place, brush_radius), Pose {}, none)
  core = free.filter(spot => (figure.point_of(spot) - place).length() < 4)
  spots = middle + Shape(middle).adjoining(thickness.reachable(free, core))
  if spots.size < smallest_cell { return none }
  Line { id: world.add(spots, Pose {}), tip: place }
}

// The brush slides along the dish's sides, so a line goes on when the pointer strays outside.
fn Line.extend(edit self, edit world: World, place: Vec2) {
  to = world.bodies.get(@id)?.pose.to_cell(jostle.within_sides(place, world.size)) else return
  if (to - @tip).length() < 1.5 { return }
  swept = figure.stroke([@tip, to], brush_radius)
  @tip = to
  @trail.extend(swept)
  world.draw_on(@id, swept)
}

fn Line.finish(self, edit world: World) {
  if @trail.is_empty() { return }

  // A crack that's too narrow to see is closed, so that what looks joined is joined.
  world.draw_on(@id, world.bodies.get(@id)?.outline.spots() else return)

  // Likewise, a loop is closed if it looks closed.
  swept = @trail.keys()
  looks = Outline.of(swept, Bounds.around(swept)).spots()
  world.draw_on(@id, figure.enclosed_by(swept + looks))
}

// Gives the usual dose to the patches that this line added to a cell, which come after the rest.
fn Line.fill(self, edit world: World, id: Int) {
  first_new = world.dish.cells.get(id)?.shape.spots.count(spot => @began_with.has(spot)) else return
  world.fill(id, first_new, usual_dose)
}

fn Line.distance_to(self, world: World, id: Int) -> F32 {
  spots_of(world, id).map(spot => (figure.point_of(spot) - @tip).length()).min()
    else panic("a cell has spots")
}

fn spots_of(world: World, daughter: Int) -> [Spot] {
  world.dish.cells.get(daughter)?.shape.spots else panic("a daughter is in the dish")
}
