// The record of a dish's divisions.

// One division. `seconds` is the dish's time, and `age` the mother's. `first` and `second` are the
// daughters' numbers, and `percent` is the smaller one's share of the patches.
pub data Row {
  seconds: Int,
  key mother: Int,
  generation: Int,
  age: Int,
  patches: Int,
  first: Int,
  first_patches: Int,
  second: Int,
  second_patches: Int,
  percent: Int,
}

// The cell that this one parted from, or none if it was drawn or came with a slide.
pub fn mother_of(id: Int, rows: [Row]) -> Int? {
  rows.last_where(row => row.first == id or row.second == id)?.mother
}
