// Bringing back the cell that was last rinsed.
part of world

// What the dish's rinsed cell had here: its body, and any filling that hadn't finished.
data Belongings { body: Body, fillings: List<Filling> }

// Why a rinsed cell can't come back.
pub type Refusal = short_of(flasks: List<Protein>) | dish_full | place_taken

// Brings back the cell that was last rinsed, if there is one, and returns its number. Its protein
// and its room weren't held for it, so this fails with a Refusal if other cells have taken them.
pub fn World.undo_rinse(edit self) -> Int? {
  claim if succeeds { result == old @dish.rinsed?.id }
  claim if succeeds and result is some(id) {
    @dish.has_got_back(old @dish)
      and identical(@bodies.get(id), old @belongings?.body)
      and every other: Int {
        other == id or identical(@bodies.get(other), (old @bodies).get(other))
      }
  } else {
    identical(self, old self)
  }

  // It's only refused for want of protein, patches or a place.
  claim if old @dish.rinsed is some(away) and old @belongings is some(kept) {
    succeeds
      or not (old @dish).can_refill(away.cell)
      or old @patches() + away.cell.shape.spots.size > 7500
      or not jostle.would_make_room(old @bodies, away.id, kept.body, old @size, old @seconds())
  }

  // It never takes the dish beyond its 7,500 patches.
  claim @patches() <= max(old @patches(), 7500)

  away = try @dish.rinsed
  short = @dish.short_flasks(away.cell.stock.supplied)
  if not short.is_empty() { fail Refusal.short_of(short) }
  if away.cell.shape.spots.size > @room_left() { fail Refusal.dish_full }

  id = away.id
  Belongings { body, fillings } = @belongings else panic("a rinsed cell has belongings")
  if not jostle.would_make_room(@bodies, id, body, @size, @seconds()) { fail Refusal.place_taken }

  @dish.undo_rinse()
  @bodies[id] = body
  @fillings.append(fillings)
  @belongings = none
  id
}
