// The dish, with a body for each of its cells. Distances are in patches, from the dish's middle.
import shading { Rgb, Vec2, vec2 }
import ./body { Body, Pose }
import ./cell { Cell }
import ./dish { Dish, usual_dose }
import ./figure
import ./jostle
import ./outline
import ./palette
import ./patch { Protein }
import ./rhythm
import ./ripples { Ring, Ripple }
import ./shape { Spot }
import ./stock { Amounts }
import ./thickness

pub const steps_a_second = 60
pub const ticks_a_step = 6

// The dish is at least this large, lying down or standing up, and stretches to fit the window.
const long_side: F32 = 150
const short_side: F32 = 110

// The most patches that all the cells together may have. It leaves them room to move apart.
const most_patches = 7500

// A pipette that's working its way through a cell's patches, in the order they were drawn.
data Filling { id: Int, next: Size, end: Size, dose: Amounts }

// What the dish's rinsed cell had here: its body, and any filling that hadn't finished.
data Belongings { body: Body, fillings: List<Filling> }

// Why a rinsed cell can't come back.
pub type Refusal = short_of(flasks: List<Protein>) | dish_full | place_taken

// A growing cell gains a patch in every this many steps, which is 20 a second.
const steps_a_patch = 3

// What a young cell is doing while growth is on.
pub type Growth = resting | short_of(flasks: List<Protein>) | no_room | growing(next: Spot)

// What a mother had, what each daughter got, and the step at which they parted.
pub data Division { mother: Int, supplied: Amounts, shares: (Amounts, Amounts), step: Int }

// `size` is the dish's, and `view` is all that the picture shows, whose width over its height is
// `aspect`. They're the same unless the cells need a dish of another shape.
pub type World {
  pub readonly dish: Dish = Dish(),
  pub readonly bodies: Map<Int, Body> = Map(),
  pub readonly size: Vec2 = vec2(long_side, short_side),
  pub readonly view: Vec2 = vec2(long_side, short_side),
  pub readonly aspect: F32 = long_side / short_side,
  pub readonly steps: Size = 0,
  pub readonly last_division: Division? = none,
  pub readonly ripples: List<Ripple> = [],
  pub readonly cells_grow: Bool = false,
  pub readonly is_students: Bool = false,
  fillings: List<Filling> = [],
  belongings: Belongings? = none,
}
  // No cell is unseen, and nothing is drawn that isn't a cell.
  claim every id: Int { @bodies.has(id) == @dish.cells.has(id) }
  // Whatever happens, a row of the record is never changed or dropped.
  claim every method {
    @dish.record.size >= old @dish.record.size
      and @dish.record[..old @dish.record.size] == old @dish.record
  }
  // Only the student, or a slide, flips the switch.
  claim every method except [set_growth] { @cells_grow == old @cells_grow }
  // A dish becomes the student's when they change it or flip its switch, and in no other way.
  claim every pub method except [mark_as_slide, undo_rinse, step] {
    @is_students
      == (old @is_students or not identical(@dish, old @dish) or @cells_grow != old @cells_grow)
  }
  claim every method except [mark_as_slide, set_growth, add, draw_on, pour, rinse] {
    @is_students == old @is_students
  }
  // A rinsed cell has its belongings, and no time passes for either.
  claim (@belongings is none) == (@dish.rinsed is none)
  claim every method except [rinse, undo_rinse] {
    identical(@dish.rinsed, old @dish.rinsed) and identical(@belongings, old @belongings)
  }

pub fn World.new() -> World { World {} }

// A clock for decoration. It starts over each hour, since an F32 would get coarse.
pub fn World.seconds(self) -> F32 { F32(@steps % (3600 * steps_a_second)) / F32(steps_a_second) }

// A side that closed in on the cells would push them through each other. So it stops short of them,
// and of a rinsed cell's place, and the picture takes in more.
pub fn World.resize(edit self, aspect: F32) {
  claim @is_refitted(old self)

  if aspect == @aspect { return }
  least = if aspect >= 1 { vec2(long_side, short_side) } else { vec2(short_side, long_side) }
  usual = vec2(aspect, 1) * max(least.x / aspect, least.y)
  var needed = if @belongings is some(away) { jostle.size_to_hold(away.body) } else { Vec2.zero() }
  for _, body in @bodies { needed = needed.max(jostle.size_to_hold(body)) }

  @size = usual.max(needed.min(@size))
  (@view, @aspect) = (usual * max(@size.x / usual.x, @size.y / usual.y), aspect)
}

// Nothing differs but the sizes of the dish and its picture.
pub spec fn World.is_refitted(self, before: World) -> Bool {
  identical(self, World { ..before, size: @size, view: @view, aspect: @aspect })
}

pub fn World.cell_at(self, place: Vec2) -> Int? {
  for id, body in @bodies {
    if body.cover_at(place) > outline.edge { return id }
  }

  none
}

pub fn World.first_cell_between(self, from: Vec2, to: Vec2) -> Int? {
  for place in figure.points_between(from, to) {
    if @cell_at(place) is some(id) { return id }
  }

  none
}

spec fn World.patches(self) -> Int { @dish.cells.values().sum(cell => cell.shape.spots.size) }

fn World.room_left(self) -> Int {
  claim result == max(7500 - @patches(), 0)

  var room = most_patches
  for _, cell in @dish.cells { room -= cell.shape.spots.size }

  max(room, 0)
}

// Whether there's too little room left to draw a cell.
pub fn World.is_full(self) -> Bool { @room_left() < 150 }

// Those of the spots that a cell in this pose could take: they're inside the dish, clear of every
// cell but their `owner`, and no more than there's room for.
pub fn World.free_among(self, spots: [Spot], pose: Pose, owner: Int?) -> List<Spot> {
  var free = spots.filter(spot => {
    place = pose.to_dish(figure.point_of(spot))
    jostle.push_from_sides(place, @size) == Vec2.zero()
      and @bodies.all((id, body) => id == owner or body.cover_at(place) < jostle.touching)
  })

  free.truncate(@room_left())
  free
}

// This is none unless growth is on and the cell is young. `drawn_on` is the cell that a line is
// being drawn on. It rests, or the line would fill what it grew a second time.
pub fn World.growth_of(self, id: Int, drawn_on: Int?) -> Growth? {
  cell = try @dish.cells.get(id)
  if not @cells_grow or not cell.is_young() { return none }
  if cell.is_resting() or id == drawn_on { return :resting }
  short = @dish.short_flasks(usual_dose)
  if not short.is_empty() { return :short_of(short) }
  if @room_left() == 0 { return :no_room }
  :growing(@open_end_of(id) else return :no_room)
}

// The next spot at the first end that isn't blocked.
fn World.open_end_of(self, id: Int) -> Spot? {
  body = try @bodies.get(id)
  body.courses.filter_map(ahead => ahead.first()).first_where(spot => {
    place = body.pose.to_dish(figure.point_of(spot))
    jostle.can_grow_to(place, @size)
      and @bodies.all((other_id, other) => other_id == id or other.cover_at(place) < jostle.leaning)
  })
}

// What's been done so far was the laying out of a slide, and not the student's work.
pub fn World.mark_as_slide(edit self) { @is_students = false }

// ## What the student does

pub fn World.set_growth(edit self, cells_grow: Bool) {
  if cells_grow != @cells_grow { (@cells_grow, @is_students) = (cells_grow, true) }
}

// Adds an empty cell, and returns its number.
pub fn World.add(edit self, spots: [Spot], pose: Pose) -> Int {
  id = @dish.add(spots)
  @bodies[id] = Body(spots, pose)
  @is_students = true
  id
}

pub fn World.draw_on(edit self, id: Int, spots: [Spot]) {
  pose = @bodies.get(id)?.pose else return
  shape = @dish.cells.get(id)?.shape else return
  added = thickness.reachable(@free_among(shape.adjoining(spots), pose, id), shape.spots)
  if added.is_empty() { return }
  had = shape.spots.size
  @dish.draw_on(id, added)
  if @dish.cells.get(id) is some(cell) {
    @bodies[id] = Body(cell.shape.spots, pose)
    if cell.shape.spots.size > had { @is_students = true }
  }
}

// One squirt of a pipette. A larger cell gets a larger one, or it would take too long to change.
pub fn World.pour(edit self, place: Vec2, radius: F32, protein: Protein) {
  id = @cell_at(place) else return
  point = @bodies.get(id)?.pose.to_cell(place) else return
  spots = copy @dish.cells.get(id)?.shape.spots else return
  if @dish.flasks.of(protein) == 0 { return }
  for at, spot in spots {
    invariant (identical(@dish, old @dish) and @is_students == old @is_students)
      or (@is_students and @dish.flasks.of(protein) < old @dish.flasks.of(protein))

    if (figure.point_of(spot) - point).length() > radius { continue }
    @dish.pour(id, at, Amounts.only(protein, 30 + spots.size / 50))
    @is_students = true
  }

  // A pipette that's held squirts 60 times a second, which would be too many ripples.
  if @ripples.all(ripple => ripple.age > 0.15 or ripple.widest.radius != 2 * radius) {
    @ripple(place, 2 * radius, palette.color_of(protein))
  }
}

pub fn World.rinse(edit self, id: Int) {
  // The cell and its body are kept just as they are. With no such cell, the earlier one stays.
  claim if (old @dish).cells.has(id) {
    @dish.rinsed?.id == id
      and identical(@dish.rinsed?.cell, (old @dish).cells.get(id))
      and identical(@belongings?.body, (old @bodies).get(id))
  } else {
    identical(self, old self)
  }

  body = @bodies.swap_remove(id) else return
  @dish.rinse(id)
  @is_students = true
  @belongings = Belongings { body, fillings: @fillings.filter(filling => filling.id == id) }
  @fillings.retain(filling => filling.id != id)
  @ripple(body.pose.at, body.reach + 6, palette.envelope)
}

// Brings back the cell that was last rinsed, if there is one, and returns its number. Its protein
// and its room weren't held for it, so this fails with a Refusal if other cells have taken them.
pub fn World.undo_rinse(edit self) -> Int? {
  claim if succeeds { result == old @dish.rinsed?.id }
  claim if succeeds and result is some(id) {
    @dish.has_got_back(old @dish)
      and identical(@bodies.get(id), old @belongings?.body)
      and every other: Int {
        other == id or identical(@bodies.get(other), (old @bodies).get(other))
      }
  } else {
    identical(self, old self)
  }

  // It's only refused for want of protein, patches or a place.
  claim if old @dish.rinsed is some(away) and old @belongings is some(kept) {
    succeeds
      or not (old @dish).can_refill(away.cell)
      or old @patches() + away.cell.shape.spots.size > 7500
      or not jostle.would_make_room(old @bodies, away.id, kept.body, old @size, old @seconds())
  }

  // It never takes the dish beyond its 7,500 patches.
  claim @patches() <= max(old @patches(), 7500)

  away = try @dish.rinsed
  short = @dish.short_flasks(away.cell.stock.supplied)
  if not short.is_empty() { fail Refusal.short_of(short) }
  if away.cell.shape.spots.size > @room_left() { fail Refusal.dish_full }

  id = away.id
  Belongings { body, fillings } = @belongings else panic("a rinsed cell has belongings")
  if not jostle.would_make_room(@bodies, id, body, @size, @seconds()) { fail Refusal.place_taken }

  @dish.undo_rinse()
  @bodies[id] = body
  @fillings.append(fillings)
  @belongings = none
  id
}

// Starts giving a dose to each of a cell's patches, from patch `first` on.
pub fn World.fill(edit self, id: Int, first: Size, dose: Amounts) {
  end = @dish.cells.get(id)?.shape.spots.size else return
  @fillings.push(Filling { id, next: first, end, dose })
}

// Whether a filling has yet to ask the flask for some of this protein, for this cell.
pub fn World.will_fill(self, id: Int, protein: Protein) -> Bool {
  @fillings.any(one => one.id == id and one.next < one.end and one.dose.of(protein) > 0)
}

// ## What happens by itself

// `drawn_on` is the cell that a line is being drawn on, if one is.
pub fn World.step(edit self, drawn_on: Int? = none) {
  // A cell parts in the very step in which its wall is sealed.
  claim every _, cell in @dish.cells { cell.wall?.is_sealed != true }

  // Unless a cell is being filled or growth is on, nothing leaves the flasks.
  claim if old @fillings.is_empty() and not @cells_grow { @dish.flasks == old @dish.flasks }

  // Whatever else is being filled, any other cell has had its six ticks and kept its amounts,
  // unless it has grown. It's only gone if it had a wall.
  claim every id, before in old @dish.cells {
    if not (old @fillings.map(filling => filling.id)).has(id) {
      if @dish.cells.get(id) is some(cell) {
        cell.has_run_from(before, 6)
          or (@cells_grow and id != drawn_on and has_grown_in_a_step(cell, before))
      } else {
        before.wall is not none
      }
    }
  }

  @steps += 1
  @fill_all()

  @dish.run(ticks_a_step)
  @divide_all_ready()
  @grow_all(drawn_on)

  for id, edit body in @bodies {
    cell = @dish.cells.get(id) else continue
    body.groove.follow(cell, body.outline)
    if @steps % rhythm.steps_a_sample == 0 {
      body.rhythm.listen(cell.stock.patches, cell.stock.has_both_proteins())
    }
  }

  jostle.step(edit @bodies, @size, @seconds())
  ripples.spread(edit @ripples)
}

// It was young and had rested, and now has one more patch and exactly the usual dose more.
spec fn has_grown_in_a_step(cell: Cell, before: Cell) -> Bool {
  before.is_young()
    and (before.has_grown or before.calm_for + 6 >= 1080)
    and cell.shape.spots.size == before.shape.spots.size + 1
    and cell.stock.supplied.min_d == before.stock.supplied.min_d + 1000
    and cell.stock.supplied.min_e == before.stock.supplied.min_e + 800
    and cell.is_unmeasured()
}

fn World.fill_all(edit self) {
  claim if old @fillings.is_empty() { identical(@dish, old @dish) }
  claim @dish.differs_only_in(old @dish, old @fillings.map(filling => filling.id))

  for filling in replace(edit @fillings, []) { @fill_some(filling) }
}

// A small cell is filled in about a second, and a large one in about the time of one slosh. The
// patches that are filled first start first, and that sets the waves going.
fn World.fill_some(edit self, filling: Filling) {
  claim @dish.differs_only_in(old @dish, [filling.id])

  Filling { id, next, end, dose } = filling
  place = @place_of(id, next) else return
  stop = min(next + max(7, end / 190), end)
  for at in next..stop { @dish.pour(id, at, dose) }

  if stop < end { @fillings.push(Filling { ..filling, next: stop }) }
  if @steps % 4 == 0 {
    @ripple(place, 5, palette.color_of(if @steps % 8 == 0 { :min_d } else { :min_e }))
  }
}

fn World.divide_all_ready(edit self) {
  claim every _, cell in @dish.cells { cell.wall?.is_sealed != true }
  claim @dish.has_only_divided_since(old @dish)

  ids = @dish.cells.keys()
  for at, id in ids {
    invariant every other, cell in @dish.cells {
      cell.wall?.is_sealed != true or ids[at..].has(other)
    }

    @divide_if_ready(id)
  }
}

fn World.divide_if_ready(edit self, id: Int) {
  claim @dish.has_only_divided_since(old @dish)
  claim every other, cell in @dish.cells {
    if cell.wall?.is_sealed == true {
      other != id and identical((old @dish).cells.get(other), some(cell))
    }
  }

  (parting, supplied) = (@middle_of_wall(id), @supplied_to(id))
  (first, second) = @dish.divide(id) else return
  mother = @bodies.swap_remove(id) else panic("every cell has a body")
  for daughter in [first, second] {
    cell = @dish.cells.get(daughter) else panic("a daughter is in the dish")
    @bodies[daughter] = mother.daughter(cell.shape.spots)
  }

  shares = (@supplied_to(first), @supplied_to(second))
  @last_division = Division { mother: id, supplied, shares, step: @steps }

  if parting is some(place) { @ripple(place, 22, palette.gold) }
}

// The cells take turns, which spreads the work over the steps.
fn World.grow_all(edit self, drawn_on: Int?) {
  claim @has_only_grown_since(old self, drawn_on)

  // Growing never takes the dish beyond its 7,500 patches.
  claim @patches() <= max(old @patches(), 7500)

  ids = @dish.cells.keys()
  for at, id in ids {
    invariant @has_only_grown_since(old self, drawn_on)
    invariant every other in ids[at..] {
      identical(@dish.cells.get(other), (old @dish).cells.get(other))
    }

    if (@steps + id) % steps_a_patch == 0 { @grow(id, drawn_on) }
  }
}

// Each cell is as it was, or has grown one patch with the usual dose. With growth off, none has.
spec fn World.has_only_grown_since(self, before: World, drawn_on: Int?) -> Bool {
  (before.cells_grow or identical(@dish, before.dish)) and every id: Int {
    identical(@dish.cells.get(id), before.dish.cells.get(id))
      or (id != drawn_on
        and before.dish.cells.get(id) is some(was)
        and @dish.cells.get(id) is some(cell)
        and was.is_young()
        and not was.is_resting()
        and cell.has_grown_from(was, Amounts { min_d: 1000, min_e: 800 }))
  }
}

fn World.grow(edit self, id: Int, drawn_on: Int?) {
  claim @has_only_grown_since(old self, drawn_on) and @dish.differs_only_in(old @dish, [id])
  claim @patches() <= max(old @patches(), 7500)

  some(:growing(spot)) = @growth_of(id, drawn_on) else return
  @dish.grow(id, spot)
  cell = @dish.cells.get(id) else panic("it has just grown")
  if edit @bodies.get(id) is some(body) { body.grow(cell.shape.spots) }
}

fn World.supplied_to(self, id: Int) -> Amounts {
  @dish.cells.get(id)?.stock.supplied else Amounts {}
}

// Where one of a cell's patches is in the dish.
fn World.place_of(self, id: Int, at: Size) -> Vec2? {
  spot = try @dish.cells.get(id)?.shape.spots.get(at)
  @bodies.get(id)?.pose.to_dish(figure.point_of(spot))
}

fn World.middle_of_wall(self, id: Int) -> Vec2? {
  cell = try @dish.cells.get(id)
  wall = try cell.wall
  @bodies.get(id)?.pose
    .to_dish(figure.middle_of(wall.cut.severed.map(link => cell.shape.spots[link.a])))
}

fn World.ripple(edit self, at: Vec2, radius: F32, color: Rgb) {
  @ripples.push(Ripple { widest: Ring { at, radius, color } })
}
