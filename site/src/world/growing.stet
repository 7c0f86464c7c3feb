// Cells that grow by themselves, while the switch is on.
part of world

// A growing cell gains a patch in every this many steps, which is 20 a second.
const steps_a_patch = 3

// What a young cell is doing while growth is on.
pub type Growth = resting | short_of(flasks: List<Protein>) | no_room | growing(next: Spot)

// This is none unless growth is on and the cell is young. `drawn_on` is the cell that a line is
// being drawn on. It rests, or the line would fill what it grew a second time.
pub fn World.growth_of(self, id: Int, drawn_on: Int?) -> Growth? {
  cell = try @dish.cells.get(id)
  if not @cells_grow or not cell.is_young() { return none }
  if cell.is_resting() or id == drawn_on { return :resting }
  short = @dish.short_flasks(usual_dose)
  if not short.is_empty() { return :short_of(short) }
  if @room_left() == 0 { return :no_room }
  :growing(@open_end_of(id) else return :no_room)
}

// The next spot at the first end that isn't blocked.
fn World.open_end_of(self, id: Int) -> Spot? {
  body = try @bodies.get(id)
  body.courses.filter_map(ahead => ahead.first()).first_where(spot => {
    place = body.pose.to_dish(figure.point_of(spot))
    jostle.can_grow_to(place, @size)
      and @bodies.all((other_id, other) => other_id == id or other.cover_at(place) < jostle.leaning)
  })
}

// The cells take turns, which spreads the work over the steps.
fn World.grow_all(edit self, drawn_on: Int?) {
  claim @has_only_grown_since(old self, drawn_on)

  // Growing never takes the dish beyond its 7,500 patches.
  claim @patches() <= max(old @patches(), 7500)

  ids = @dish.cells.keys()
  for at, id in ids {
    invariant @has_only_grown_since(old self, drawn_on)
    invariant every other in ids[at..] {
      identical(@dish.cells.get(other), (old @dish).cells.get(other))
    }

    if (@steps + id) % steps_a_patch == 0 { @grow(id, drawn_on) }
  }
}

fn World.grow(edit self, id: Int, drawn_on: Int?) {
  claim @has_only_grown_since(old self, drawn_on) and @dish.differs_only_in(old @dish, [id])
  claim @patches() <= max(old @patches(), 7500)

  some(:growing(spot)) = @growth_of(id, drawn_on) else return
  @dish.grow(id, spot)
  cell = @dish.cells.get(id) else panic("it has just grown")
  if edit @bodies.get(id) is some(body) { body.grow(cell.shape.spots) }
}

// Each cell is as it was, or has grown one patch with the usual dose. With growth off, none has.
spec fn World.has_only_grown_since(self, before: World, drawn_on: Int?) -> Bool {
  (before.cells_grow or identical(@dish, before.dish)) and every id: Int {
    identical(@dish.cells.get(id), before.dish.cells.get(id))
      or (id != drawn_on
        and before.dish.cells.get(id) is some(was)
        and @dish.cells.get(id) is some(cell)
        and was.is_young()
        and not was.is_resting()
        and cell.has_grown_from(was, Amounts { min_d: 1000, min_e: 800 }))
  }
}

// It was young and had rested, and now has one more patch and exactly the usual dose more.
spec fn has_grown_in_a_step(cell: Cell, before: Cell) -> Bool {
  before.is_young()
    and (before.has_grown or before.calm_for + 6 >= 1080)
    and cell.shape.spots.size == before.shape.spots.size + 1
    and cell.stock.supplied.min_d == before.stock.supplied.min_d + 1000
    and cell.stock.supplied.min_e == before.stock.supplied.min_e + 800
    and cell.is_unmeasured()
}
