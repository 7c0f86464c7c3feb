// The student's hand, and what each tool does while it's pressed on the dish.
import shading { Vec2 }
import ./figure
import ./line { Line, brush_radius }
import ./palette
import ./patch { Protein }
import ./ripples { Ring }
import ./world { World }

pub table Tool | label: Str  | hint: Str {
  draw         | "Draw"      | "Drag to draw a cell, or start inside one to add to it. A closed loop fills in."
  pour_min_d   | "Pour MinD" | "Hold over a cell to pour in MinD, which sticks where it has stuck before."
  pour_min_e   | "Pour MinE" | "Hold over a cell to pour in MinE, which pries MinD loose."
  rinse        | "Rinse"     | "Touch a cell to rinse it away. Its protein goes back in the flasks."
}

// What the tool pours, if it's a pipette.
pub table Tool.protein(self) -> Protein? {
  :pour_min_d => :min_d
  :pour_min_e => :min_e
  else        => none
}

const pipette_radius: F32 = 5

// How far a press has got. Only the last cell to be rinsed can be brought back, so a press takes
// just one. It can go on with another tool after that, since a key can pick one at any time.
type Stage = up | down | down_after_rinsing

// If `fills` is true, what's drawn gets the usual dose of both proteins. There's no `place` while
// the pointer is off the picture.
pub type Hand {
  pub tool: Tool = :draw,
  pub fills: Bool = true,
  pub readonly place: Vec2? = none,
  stage: Stage = :up,
  line: Line? = none,
}

pub fn Hand.new() -> Hand { Hand {} }

pub spec fn Hand.has_line(self) -> Bool { @line is not none }
pub spec fn Hand.is_idle(self) -> Bool { @stage == :up and @line is none }
pub spec fn Hand.may_rinse(self) -> Bool { @stage == :down }

// ## A press, from start to end

pub fn Hand.press(edit self, edit world: World, place: Vec2) {
  @release(edit world)
  (@place, @stage) = (place, :down)
  if @tool == :draw { @line = Line.on_cell_at(world, place) }
  @work(edit world)
}

// Rinse doesn't wait for the next step, by when a quick drag may have passed its first cell.
pub fn Hand.move_to(edit self, edit world: World, place: Vec2) {
  from = @place else place
  if @tool == :rinse and @stage == :down and first_touch(world, from, place) is some(touch) {
    @place = touch
    @work(edit world)
  }

  @place = place
}

pub fn Hand.leave(edit self) { @place = none }

// Uses the tool where it is, if it's pressed. This is called 60 times a second, however fast the
// world is running. A cell may have divided since the last call, so whatever else the hand does
// to the dish has to call this first.
pub fn Hand.work(edit self, edit world: World) {
  @follow_division(edit world)
  place = @place else return
  if @stage == :up { return }
  match @tool {
    :draw => @draw(edit world, place)
    :pour_min_d => world.pour(place, pipette_radius, :min_d)
    :pour_min_e => world.pour(place, pipette_radius, :min_e)
    :rinse => if @stage == :down { @rinse(edit world, place) }
  }
}

// The brush draws as far as where it's let go. Any other tool just stops.
pub fn Hand.release(edit self, edit world: World) {
  if @tool != :draw { @stage = :up }
  @work(edit world)
  @stage = :up
  @end_line(edit world)
}

// ## Two ways in which a press is cut short

// Lets go without drawing any farther.
pub fn Hand.break_off(edit self, edit world: World) {
  claim if not old @has_line() { identical(world, old world) }

  @stage = :up
  @release(edit world)
}

// A Rinse that's held down on the bare dish could take a cell away again as soon as it came back.
pub fn Hand.let_go_of_rinse(edit self) {
  if @tool == :rinse { @stage = :up }
}

// ## What the tools do

// A line that didn't start on a cell begins a new one, at the first place that has room.
fn Hand.draw(edit self, edit world: World, place: Vec2) {
  if edit @line is some(line) {
    line.extend(edit world, place)
  } else {
    @line = Line.on_new_cell(edit world, place)
  }
}

// If the line's cell has divided, the line goes on in one daughter, and is over in the other.
fn Hand.follow_division(edit self, edit world: World) {
  (going_on, left_behind) = @line?.halves(world) else return
  @line = going_on
  if @fills { left_behind.fill(edit world) }
}

fn Hand.end_line(edit self, edit world: World) {
  line = @line.take() else return
  line.finish(edit world)
  if @fills { line.fill(edit world) }
}

fn Hand.rinse(edit self, edit world: World, place: Vec2) {
  id = world.cell_at(place) else return

  // A key can pick Rinse in the middle of a line, whose cell would then come back unfilled.
  if @drawn_on() == id { @end_line(edit world) }
  world.rinse(id)
  @stage = :down_after_rinsing
}

// The first place on this way that's on a cell.
fn first_touch(world: World, from: Vec2, to: Vec2) -> Vec2? {
  figure.points_between(from, to).first_where(place => world.cell_at(place) is not none)
}

// ## What the world and the page are told

// The cell that a line is being drawn on.
pub fn Hand.drawn_on(self) -> Int? { @line?.id }

// Whether the line that's being drawn has added to this cell, and will fill that when it ends.
pub fn Hand.will_fill(self, world: World, id: Int) -> Bool {
  line = @line else return false
  @fills and line.id == id and line.has_added(world)
}

// The ring that shows where the tool is.
pub fn Hand.tip(self) -> Ring? {
  at = try @place
  match @tool {
    :draw => Ring { at, radius: brush_radius, color: palette.envelope * 0.5 }
    :pour_min_d => Ring { at, radius: pipette_radius, color: palette.min_d_color }
    :pour_min_e => Ring { at, radius: pipette_radius, color: palette.min_e_color }
    :rinse => Ring { at, radius: 2, color: palette.envelope }
  }
}
