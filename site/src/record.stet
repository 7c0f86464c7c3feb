// The record of a dish's divisions. It's the only place that says which cell came from which.
import csv
import fields

// A division is near the middle if the smaller daughter gets at least this percentage.
pub const near_percent = 40

// One division. `seconds` is the dish's time, and `age` the mother's. `first` and `second` are the
// daughters' numbers, and `percent` is the smaller one's share of the patches.
pub data Row {
  seconds: Int,
  key mother: Int,
  generation: Int,
  age: Int,
  patches: Int,
  first: Int,
  first_patches: Int,
  second: Int,
  second_patches: Int,
  percent: Int,
}

pub Row is csv.Csv
pub Row is fields.Fields

pub fn Row.is_near_middle(self) -> Bool { @percent >= near_percent }

pub fn summary_of(rows: [Row]) -> Text {
  if rows.is_empty() { return "No cell has divided in this dish yet." }
  near = rows.count(row => row.is_near_middle())
  verb = if near == 1 { "was" } else { "were" }
  count = rows.size.with_noun("division", "divisions")
  "{count} so far. {near} of {rows.size} {verb} near the middle, which is {near_percent}% or more."
}

// The header has the names of a Row's fields.
pub fn csv_of(rows: [Row]) -> Text {
  var out = csv.Writer.for_people(',', line_ending: :lf)
  out.write_header<Row>()
  for row in rows {
    out.write_record(row) catch _ { panic("a row has only numbers") }
  }

  out.take_text()
}

// The cell that this one parted from, or none if it was drawn or came with a slide.
pub fn mother_of(id: Int, rows: [Row]) -> Int? {
  rows.last_where(row => row.first == id or row.second == id)?.mother
}

// The two cells that this one became, if it has divided. They may have gone since.
pub fn daughters_of(id: Int, rows: [Row]) -> (Int, Int)? {
  rows.last_where(row => row.mother == id).map(row => (row.first, row.second))
}
