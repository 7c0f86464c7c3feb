// Everything that's going on: the world, and the student's hand in it. It knows nothing of the
// page.
import shading { Vec2 }
import ./hand { Hand, Tool }
import ./record
import ./specimens { Slide }
import ./tour { Tour }
import ./world { World }

// `steps` is how many the world takes in a sixtieth of a second.
pub table Speed | label: Str | steps: Int {
  paused        | "Pause"    | 0
  normal        | "Play"     | 1
  fast          | "Fast"     | 3
}

// What the controls are set to.
pub data Settings {
  tool: Tool = :draw,
  speed: Speed = :normal,
  fills: Bool = true,
  shows_averages: Bool = false,
}

// Something that the student did. A point runs from (0, 0) to (1, 1) across the picture.
pub type Order =
  | press(Vec2)
  | move(Vec2)
  | release
  | leave
  | show(Slide)
  | clear
  | go_back
  | undo_rinse
  | set_growth(Bool)

// A dish of the student's that has been put aside, and the cell that the notebook was about.
pub data Kept { world: World, chosen: Int? }

pub type Lab {
  pub readonly world: World = World(),
  pub readonly hand: Hand = Hand(),
  pub readonly tour: Tour = Tour {},
  pub readonly chosen: Int? = none,  // The cell that the notebook is about.
  pub readonly averaging: F32 = 0,   // This fades between the two views.
  pub readonly kept: Kept? = none,
  // After an undo, the notebook ignores the tool until that's next used.
  follows_tool: Bool = true,
}
  // There's never an empty dish to go back to.
  claim if @kept is some(kept) { not kept.world.dish.cells.is_empty() }
  // Nor is there ever a slide that the student hasn't changed.
  claim if @kept is some(kept) { kept.world.belongs_to_student }
  // The tour only has a slide that's as it was laid out, and that no tool is at work on.
  claim if @tour.slide is not none { not @world.belongs_to_student and @hand.is_idle() }

// The first picture is of cells that are already filled and alive.
const head_start = 350

pub fn Lab.new(aspect: F32) -> Lab {
  var lab = Lab {}
  lab.resize(aspect)
  lab.start_over(:sampler)
  for _ in 0..head_start { lab.world.step() }

  lab.chosen = lab.choose()
  lab
}

pub fn Lab.resize(edit self, aspect: F32) {
  claim identical(@kept, old @kept) and @world.is_refitted(old @world)

  @world.resize(aspect)
}

// Fails with a Refusal if a rinse can't be undone.
pub fn Lab.obey(edit self, order: Order, settings: Settings) {
  spec goes_back = order is :go_back and old @kept is not none
  spec replaces = goes_back or order is :show(_) | :clear
  spec was_theirs = old @world.belongs_to_student and not old @world.dish.cells.is_empty()

  // A dish of the student's is never replaced without being kept, and no other dish ever is kept.
  claim if not replaces { identical(@kept, old @kept) }
  claim if replaces and not old @hand.has_line() {
    if was_theirs {
      @kept is some(kept) and identical(kept.world, old @world)
    } else {
      identical(@kept, if goes_back { none } else { old @kept })
    }
  }

  // A slide starts out as only watched, and a dish of the student's stays theirs.
  claim if order is :show(_) { not @world.belongs_to_student }
  claim if old @world.belongs_to_student and not replaces { @world.belongs_to_student }

  // It comes back just as it was left.
  claim if order is :go_back {
    if old @kept is some(kept) {
      @world.is_refitted(kept.world)
    } else {
      identical(@world, old @world)
    }
  }

  // A press may rinse one cell, and then nothing can until the next press.
  spec may_rinse = order is :press(_) or old @hand.may_rinse()
  claim World.rinse.calls.size <= (if may_rinse { 1 } else { 0 })
  claim if @hand.may_rinse() { may_rinse and World.rinse never called }

  // An undo brings the rinsed cell back and opens the notebook at it, or else changes nothing.
  claim if order is :undo_rinse {
    if succeeds and old @world.dish.rinsed is some(away) {
      @world.dish.has_got_back(old @world.dish) and @chosen == away.id
    } else {
      identical(@world, old @world)
    }
  }

  // Nothing else is ever refused, and a new dish has no rinse to undo.
  claim succeeds or order is :undo_rinse
  claim if order is :show(_) | :clear { @world.dish.rinsed is none }

  // The switch is the dish's own. Only a slide sets it, and an empty dish takes it over.
  claim @world.cells_grow == match order {
    :set_growth(is_on) => is_on
    :show(slide) => slide == :colony
    :go_back => old (@kept?.world.cells_grow else @world.cells_grow)
    else => old @world.cells_grow
  }

  // The tour has a slide from when that's chosen, until it's pressed on or replaced. Flipping the
  // switch counts as pressing.
  claim @tour.slide == match order {
    :show(slide) => some(slide)
    :press(_) | :set_growth(_) | :clear => none
    else => if goes_back { none } else { old @tour.slide }
  }

  (@hand.tool, @hand.fills) = (settings.tool, settings.fills)
  @tour.hold_on(@world.steps)
  if order is :press(_) | :move(_) { @follows_tool = true }
  match order {
    :press(point) => {
      @tour.begin(none)
      @hand.press(edit @world, @place_of(point))
    }
    :move(point) => @hand.move_to(edit @world, @place_of(point))
    :release => @hand.release(edit @world)
    :leave => @hand.leave()
    :show(slide) => {
      @put_aside()
      @start_over(slide)
    }
    :clear => {
      @put_aside()
      @start_over(none)
    }
    :go_back => @go_back()
    :undo_rinse => @undo_rinse()
    :set_growth(is_on) => {
      @tour.begin(none)
      @world.set_growth(is_on)
    }
  }

  // A quick tap has come and gone before the next step.
  @chosen = @choose()
}

fn Lab.place_of(self, point: Vec2) -> Vec2 { (point.map(shading.saturate) - 0.5) * @world.view }

// Keeps the dish in view if it's the student's. A line that's still being drawn ends first, or it
// would never be filled.
fn Lab.put_aside(edit self) {
  @hand.break_off(edit @world)
  if @world.belongs_to_student and not @world.dish.cells.is_empty() {
    @kept = Kept { world: @world, chosen: @chosen }
  }
}

fn Lab.go_back(edit self) {
  Kept { world, chosen } = @kept.take() else return
  @put_aside()
  @bring_out(world, none)
  @chosen = chosen
}

fn Lab.undo_rinse(edit self) {
  id = @world.undo_rinse() else return
  @hand.let_go_of_rinse()
  (@chosen, @follows_tool) = (id, false)
}

fn Lab.start_over(edit self, slide: Slide?) {
  fresh = match slide {
    some(chosen) => specimens.lay_out(chosen, @world.aspect)
    none => World(cells_grow: @world.cells_grow)
  }

  @bring_out(fresh, slide)
}

// Replaces the dish in view, and fits the new one to the window.
fn Lab.bring_out(edit self, take world: World, slide: Slide?) {
  proved require slide is none or not world.belongs_to_student

  aspect = @world.aspect
  (@world, @hand, @chosen) = (world, Hand(), none)
  @tour.begin(slide)
  @world.resize(aspect)
}

// A sixtieth of a second.
pub fn Lab.step(edit self, settings: Settings) {
  // No time passes for a dish that's put aside, and the tour never replaces one of the student's.
  claim identical(@kept, old @kept)
  claim if old @tour.slide is none { @tour.slide is none and Lab.bring_out never called }
  claim if old @world.belongs_to_student { @world.belongs_to_student }

  // However long a press is held, it rinses one cell at most.
  claim World.rinse.calls.size <= (if old @hand.may_rinse() { 1 } else { 0 })
  claim if @hand.may_rinse() { old @hand.may_rinse() and World.rinse never called }

  (@hand.tool, @hand.fills) = (settings.tool, settings.fills)
  @averaging = shading.saturate(@averaging + (if settings.shows_averages { 0.06 } else { -0.06 }))
  @hand.work(edit @world)
  for _ in 0..settings.speed.steps { @world.step(drawn_on: @hand.drawn_on()) }

  if settings.speed == :paused { @tour.hold_on(@world.steps) }
  if @world.last_division is some(division) { @tour.hold_on(division.step) }
  if @tour.step(@world.steps) is some(next) { @start_over(next) }
  @chosen = @choose()
}

// The notebook is open at the cell that was last pointed at. When that divides, it follows a
// daughter.
fn Lab.choose(self) -> Int? {
  if @follows_tool and @hand.place is some(place) and @world.cell_at(place) is some(id) {
    return id
  }

  if @chosen is some(id) {
    if @world.dish.cells.has(id) { return id }
    if record.daughters_of(id, @world.dish.record) is some((first, _)) { return first }
  }

  @world.dish.cells.keys().last()
}
