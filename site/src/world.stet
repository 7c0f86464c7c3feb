// The dish, with a body for each of its cells. Distances are in patches, from the dish's middle.
// This file has what the world holds and how it steps, and world/ has a part for each subject.
import shading { Rgb, Vec2, vec2 }
import ./body { Body, Pose }
import ./cell { Cell }
import ./dish { Dish, usual_dose }
import ./figure
import ./jostle
import ./outline
import ./palette
import ./patch { Protein }
import ./rhythm
import ./ripples { Ring, Ripple }
import ./shape { Spot }
import ./stock { Amounts }
import ./thickness

part world/changing, world/dividing, world/filling, world/growing, world/resizing, world/undoing

pub const steps_a_second = 60
pub const ticks_a_step = 6

// The most patches that all the cells together may have. It leaves them room to move apart.
const most_patches = 7500

// A cell that a dish starts out with.
pub data Specimen { spots: List<Spot>, at: Vec2, angle: F32 = 0, dose: Amounts = usual_dose }

// `size` is the dish's, and `view` is all that the picture shows, whose width over its height is
// `aspect`. They're the same unless the cells need a dish of another shape.
pub type World {
  pub readonly dish: Dish = Dish(),
  pub readonly bodies: Map<Int, Body> = Map(),
  pub readonly size: Vec2 = vec2(long_side, short_side),
  pub readonly view: Vec2 = vec2(long_side, short_side),
  pub readonly aspect: F32 = long_side / short_side,
  pub readonly steps: Size = 0,
  pub readonly last_division: Division? = none,
  pub readonly ripples: List<Ripple> = [],
  pub readonly cells_grow: Bool = false,
  pub readonly belongs_to_student: Bool = false,
  fillings: List<Filling> = [],
  belongings: Belongings? = none,
}
  // No cell is unseen, and nothing is drawn that isn't a cell.
  claim every id: Int { @bodies.has(id) == @dish.cells.has(id) }
  // Whatever happens, a row of the record is never changed or dropped.
  claim every method {
    @dish.record.size >= old @dish.record.size
      and @dish.record[..old @dish.record.size] == old @dish.record
  }
  // Only the student flips the switch.
  claim every method except [set_growth] { @cells_grow == old @cells_grow }
  // A dish becomes the student's when they change it or flip its switch, and in no other way.
  claim every pub method except [undo_rinse, step] {
    @belongs_to_student
      == (old @belongs_to_student
        or not identical(@dish, old @dish)
        or @cells_grow != old @cells_grow)
  }
  claim every method except [set_growth, add, draw_on, pour, rinse] {
    @belongs_to_student == old @belongs_to_student
  }
  // A rinsed cell has its belongings, and no time passes for either.
  claim (@belongings is none) == (@dish.rinsed is none)
  claim every method except [rinse, undo_rinse] {
    identical(@dish.rinsed, old @dish.rinsed) and identical(@belongings, old @belongings)
  }

// The student hasn't changed it yet, whatever it starts out with.
pub fn World.new(
  aspect: F32 = long_side / short_side,
  cells_grow: Bool = false,
  specimens: [Specimen] = [],
) -> World {
  claim not result.belongs_to_student and result.cells_grow == cells_grow
  claim result.dish.rinsed is none

  var world = World { cells_grow }
  world.resize(aspect)
  for Specimen { spots, at, angle, dose } in specimens {
    world.fill(world.put_in(spots, Pose { at, angle }), 0, dose)
  }

  world
}

fn World.put_in(edit self, spots: [Spot], pose: Pose) -> Int {
  id = @dish.add(spots)
  @bodies[id] = Body(spots, pose)
  id
}

// A clock for decoration. It starts over each hour, since an F32 would get coarse.
pub fn World.seconds(self) -> F32 { F32(@steps % (3600 * steps_a_second)) / F32(steps_a_second) }

pub fn World.cell_at(self, place: Vec2) -> Int? {
  for id, body in @bodies {
    if body.cover_at(place) > outline.edge { return id }
  }

  none
}

spec fn World.patches(self) -> Int { @dish.cells.values().sum(cell => cell.shape.spots.size) }

fn World.room_left(self) -> Int {
  claim result == max(7500 - @patches(), 0)

  var room = most_patches
  for _, cell in @dish.cells { room -= cell.shape.spots.size }

  max(room, 0)
}

// Whether there's too little room left to draw a cell.
pub fn World.is_full(self) -> Bool { @room_left() < 150 }

// Those of the spots that a cell in this pose could take: they're inside the dish, clear of every
// cell but their `owner`, and no more than there's room for.
pub fn World.free_among(self, spots: [Spot], pose: Pose, owner: Int?) -> List<Spot> {
  var free = spots.filter(spot => {
    place = pose.to_dish(figure.point_of(spot))
    jostle.push_from_sides(place, @size) == Vec2.zero()
      and @bodies.all((id, body) => id == owner or body.cover_at(place) < jostle.touching)
  })

  free.truncate(@room_left())
  free
}

// `drawn_on` is the cell that a line is being drawn on, if one is.
pub fn World.step(edit self, drawn_on: Int? = none) {
  // A cell parts in the very step in which its wall is sealed.
  claim every _, cell in @dish.cells { cell.wall?.is_sealed != true }

  // Unless a cell is being filled or growth is on, nothing leaves the flasks.
  claim if old @fillings.is_empty() and not @cells_grow { @dish.flasks == old @dish.flasks }

  // Whatever else is being filled, any other cell has had its six ticks and kept its amounts,
  // unless it has grown. It's only gone if it had a wall.
  claim every id, before in old @dish.cells {
    if not (old @fillings.map(filling => filling.id)).has(id) {
      if @dish.cells.get(id) is some(cell) {
        cell.has_run_from(before, 6)
          or (@cells_grow and id != drawn_on and has_grown_in_a_step(cell, before))
      } else {
        before.wall is not none
      }
    }
  }

  @steps += 1
  @fill_all()

  @dish.run(ticks_a_step)
  @divide_all_ready()
  @grow_all(drawn_on)

  for id, edit body in @bodies {
    cell = @dish.cells.get(id) else continue
    body.groove.follow(cell, body.outline)
    if @steps % rhythm.steps_a_sample == 0 {
      body.rhythm.listen(cell.stock.patches, cell.stock.has_both_proteins())
    }
  }

  jostle.step(edit @bodies, @size, @seconds())
  ripples.spread(edit @ripples)
}

fn World.ripple(edit self, at: Vec2, radius: F32, color: Rgb) {
  @ripples.push(Ripple { widest: Ring { at, radius, color } })
}
