// The dish, with a body for each of its cells. Distances are in patches, from the dish's middle.
import shading { Rgb, Vec2, vec2 }
import ./body { Body, Pose }
import ./dish { Dish }
import ./figure
import ./jostle
import ./palette
import ./ripples { Ring, Ripple }
import ./shape { Spot }
import ./stock { Amounts }

pub const steps_a_second = 60
pub const ticks_a_step = 6

// The dish is at least this large, lying down or standing up, and stretches to fit the window.
const long_side: F32 = 150
const short_side: F32 = 110

// A pipette that's working its way through a cell's patches, in the order they were drawn.
data Filling { next: Size, dose: Amounts }

pub type World {
  pub readonly dish: Dish = Dish(),
  pub readonly bodies: Map<Int, Body> = Map(),
  pub readonly size: Vec2 = vec2(long_side, short_side),
  pub readonly steps: Size = 0,
  pub readonly divisions: Size = 0,
  pub readonly ripples: List<Ripple> = [],
  fillings: Map<Int, Filling> = Map(),
}

pub fn World.new() -> World { World {} }

// A clock for decoration. It starts over each hour, since an F32 would get coarse.
pub fn World.seconds(self) -> F32 { F32(@steps % (3600 * steps_a_second)) / F32(steps_a_second) }

// `aspect` is the picture's width over its height.
pub fn World.resize(edit self, aspect: F32) {
  least = if aspect >= 1 { vec2(long_side, short_side) } else { vec2(short_side, long_side) }
  @size = vec2(aspect, 1) * max(least.x / aspect, least.y)
}

// Adds an empty cell, and returns its number.
pub fn World.add(edit self, spots: [Spot], pose: Pose) -> Int {
  id = @dish.add(spots)
  @bodies[id] = Body(spots, pose)
  id
}

// Starts giving a dose to each of a cell's patches, from patch `first` on.
pub fn World.fill(edit self, id: Int, first: Size, dose: Amounts) {
  _ = @fillings.get_or_insert(id, Filling { next: first, dose })
}

pub fn World.step(edit self) {
  @steps += 1
  for id in @fillings.keys() { @fill_some(id) }

  @dish.run(ticks_a_step)
  for id in @dish.cells.keys() { @divide_if_ready(id) }

  for id, edit body in @bodies {
    if @dish.cells.get(id) is some(cell) { body.groove.follow(cell, body.outline) }
  }

  jostle.step(edit @bodies, @size, @seconds())
  ripples.spread(edit @ripples)
}

// A small cell is filled in about a second, and a large one in about the time of one slosh. The
// patches that are filled first start first, and that sets the waves going.
fn World.fill_some(edit self, id: Int) {
  Filling { next, dose } = @fillings.swap_remove(id) else return
  area = @dish.cells.get(id)?.shape.spots.size else return
  end = min(next + max(7, area / 190), area)
  for at in next..end { @dish.pour(id, at, dose) }

  if end < area { @fillings[id] = Filling { next: end, dose } }
  if @steps % 4 == 0 and next < end and @place_of(id, next) is some(place) {
    @ripple(place, 5, palette.color_of(if @steps % 8 == 0 { :min_d } else { :min_e }))
  }
}

fn World.divide_if_ready(edit self, id: Int) {
  neck = @neck_of(id)
  (first, second) = @dish.divide(id) else return
  mother = @bodies.swap_remove(id) else panic("every cell has a body")
  for daughter in [first, second] {
    cell = @dish.cells.get(daughter) else panic("a daughter is in the dish")
    @bodies[daughter] = mother.daughter(cell.shape.spots)
  }

  @divisions += 1
  if neck is some(place) { @ripple(place, 22, palette.gold) }
}

// Where one of a cell's patches is in the dish.
fn World.place_of(self, id: Int, at: Size) -> Vec2? {
  spot = try @dish.cells.get(id)?.shape.spots.get(at)
  @bodies.get(id)?.pose.to_dish(figure.point_of(spot))
}

fn World.neck_of(self, id: Int) -> Vec2? {
  cell = try @dish.cells.get(id)
  wall = try cell.wall
  @bodies.get(id)?.pose
    .to_dish(figure.middle_of(wall.cut.severed.map(link => cell.shape.spots[link.a])))
}

fn World.ripple(edit self, at: Vec2, radius: F32, color: Rgb) {
  @ripples.push(Ripple { widest: Ring { at, radius, color } })
}
