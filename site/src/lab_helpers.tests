// Helpers for tests of a lab, with no page. They give it orders, as the page does. A lab's fields
// are its own, so `empty_lab` and `lab_with` are in lab.tests.
import shading { Vec2, vec2 }
import ./body { Pose }
import ./hand { Tool }
import ./lab { Lab, Order, Settings, lab_with }
import ./notes
import ./patch { Protein }
import ./samples { is_one_piece, stroke_along }
import ./tiles
import ./world { World }
import ./world_helpers { place_cell, rod_path, steps_in }

pub const paused = Settings { speed: :paused }
pub const rinsing = Settings { tool: :rinse }

// Placed rods that are just alike, 30 patches apart, which all divide in the same step.
pub fn lab_of_rods(count: Int) -> Lab {
  var world = World()
  for k in 0..count {
    place_cell(edit world, stroke_along(rod_path()), pose: Pose { at: vec2(0, F32(k * 30 - 30)) })
  }

  lab_with(world)
}

// ## Letting time pass

pub fn play(edit lab: Lab, time: Duration, settings: Settings = Settings {}) {
  play_steps(edit lab, steps_in(time), settings: settings)
}

pub fn play_steps(edit lab: Lab, steps: Int, settings: Settings = Settings {}) {
  for _ in 0..steps { lab.step(settings) }
}

// ## Giving orders

pub fn order(edit lab: Lab, orders: [Order], settings: Settings = Settings {}) {
  for one in orders { lab.obey(one, settings) }
}

// The point of the picture that shows a place in the dish.
pub fn point_of(lab: Lab, place: Vec2) -> Vec2 { place / lab.world.view + 0.5 }

pub fn point_on(lab: Lab, id: Int) -> Vec2 {
  point_of(lab, lab.world.bodies.get(id)?.pose.at else panic("no such cell"))
}

// Points at a place, and leaves the dish.
pub fn glance_at(edit lab: Lab, place: Vec2) {
  order(edit lab, [:move(point_of(lab, place)), :leave])
}

// Draws in a single move, and leaves the dish.
pub fn draw_line(edit lab: Lab, from: Vec2, to: Vec2) {
  order(edit lab, [:press(point_of(lab, from)), :move(point_of(lab, to)), :release, :leave])
}

// The usual rod, on this row.
pub fn draw_rod(edit lab: Lab, y: F32) {
  ends = rod_path().map(end => end + vec2(0, y))
  draw_line(edit lab, ends[0], ends[1])
}

// Presses a tool at a point of the picture, and lets go after this many steps.
pub fn press_at(edit lab: Lab, point: Vec2, tool: Tool, steps: Int = 0) {
  lab.obey(:press(point), Settings { tool })
  play_steps(edit lab, steps, settings: Settings { tool })
  lab.obey(:release, Settings { tool })
}

pub fn rinse_cell(edit lab: Lab, id: Int) { press_at(edit lab, point_on(lab, id), :rinse) }

// Another cell may lie across its place by now, but no other refusal is expected.
pub fn try_to_undo(edit lab: Lab, settings: Settings) {
  lab.obey(:undo_rinse, settings) catch why {
    if why != :place_taken { fail why }
  }
}

// What a generated test may do near the dish's middle. A press also picks its tool.
pub type Move =
  | press(Tool, i8, i8)
  | move(i8, i8)
  | release
  | wait(u8)
  | set_growth(Bool)
  | undo_rinse

pub fn make_move(edit lab: Lab, edit settings: Settings, move: Move) {
  match move {
    :press(tool, x, y) => {
      settings.tool = tool
      lab.obey(:press(vec2(F32(x), F32(y)) / 800 + 0.5), settings)
    }
    :move(x, y) => lab.obey(:move(vec2(F32(x), F32(y)) / 800 + 0.5), settings)
    :release => lab.obey(:release, settings)
    :set_growth(is_on) => lab.obey(:set_growth(is_on), settings)
    :wait(steps) => play_steps(edit lab, steps, settings: settings)
    :undo_rinse => try_to_undo(edit lab, settings)
  }
}

// ## Looking at the lab

pub fn lineage_of(lab: Lab, id: Int) -> Text {
  notes.notes_on(lab.world, lab.hand, id).chosen?.lineage() else panic("it has no notes")
}

// Every molecule is counted a patch at a time, and what the page reads is worked out.
pub fn expect_in_order(lab: Lab) {
  cells = lab.world.dish.cells.values()
  for (protein, whole) in [(Protein.min_d, 12_000_000), (Protein.min_e, 10_000_000)] {
    in_cells = cells.sum(cell => cell.stock.patches.sum(patch => patch.total(protein)))
    expect lab.world.dish.flasks.of(protein) + in_cells == whole
  }

  for cell in cells {
    expect Set.of(cell.shape.spots).size == cell.shape.spots.size
    expect is_one_piece(cell.shape.spots)
  }

  expect (notes.notes_on(lab.world, lab.hand, lab.chosen).chosen is none) == cells.is_empty()
  expect tiles.sheet_of(lab.world, lab.chosen).tiles.size == cells.size
}
