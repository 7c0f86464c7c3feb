// Helpers for tests of a world, with no lab and no page. They use a hand just as the lab does.
import shading { Vec2, vec2 }
import ./body { Pose }
import ./cell { Cell }
import ./dish { usual_dose }
import ./figure
import ./hand { Hand, Tool }
import ./samples
import ./shape { Spot }
import ./specimens { Slide }
import ./stock { Amounts }
import ./world { World }

// ## Letting time pass

pub fn steps_in(time: Duration) -> Int { time * 60 / 1s }

pub fn run(edit world: World, time: Duration) { run_steps(edit world, steps_in(time)) }

pub fn run_steps(edit world: World, steps: Int) {
  for _ in 0..steps { world.step() }
}

// The record has to come to this many rows in that time.
pub fn run_until_divided(edit world: World, rows: Int, longest: Duration) {
  end = world.steps + steps_in(longest)
  while world.dish.record.size < rows and world.steps < end { world.step() }
  expect world.dish.record.size == rows
}

// How many ticks a cell's wall has been closing for. It needs at least 1,100.
pub fn wall_age(world: World, id: Int) -> Int { cell_in(world, id).wall?.age else 0 }

// ## Using a tool

// No time passes in a drag, as when the dish is paused. A path of one place is a tap.
pub fn drag(edit world: World, path: [Vec2], tool: Tool = :draw, fills: Bool = true) {
  var hand = begin_drag(edit world, path, tool: tool, fills: fills)
  hand.release(edit world)
}

// Returns the hand, which is still pressed at the end of the path.
pub fn begin_drag(edit world: World, path: [Vec2], tool: Tool = :draw, fills: Bool = true) -> Hand {
  var hand = Hand()
  (hand.tool, hand.fills) = (tool, fills)
  hand.press(edit world, path[0])
  for place in path[1..] {
    hand.move_to(edit world, place)
    hand.work(edit world)
  }

  hand
}

// The world runs, and the hand stays where it is.
pub fn keep_holding(edit world: World, edit hand: Hand, steps: Int) {
  for _ in 0..steps {
    hand.work(edit world)
    world.step(drawn_on: hand.drawn_on())
  }
}

// Moves the hand, and holds it there for one step.
pub fn move_on(edit world: World, edit hand: Hand, place: Vec2) {
  hand.move_to(edit world, place)
  keep_holding(edit world, edit hand, 1)
}

// Presses a tool at one place, and lets go after this many steps.
pub fn hold(edit world: World, tool: Tool, place: Vec2, steps: Int) {
  var hand = begin_drag(edit world, [place], tool: tool)
  keep_holding(edit world, edit hand, steps)
  hand.release(edit world)
}

// ## Making cells

// A level drag through the dish's middle. The usual rod is a drag of 24, and has 457 patches.
pub fn rod_path(length: F32 = 24) -> List<Vec2> { [vec2(-length / 2, 0), vec2(length / 2, 0)] }

pub fn with_drawn_rod(fills: Bool = true) -> World {
  var world = World()
  drag(edit world, rod_path(), fills: fills)
  world
}

// This needs no hand, so the cell can lie anywhere and at any angle. A rod that's placed has a
// drawn one's patches in another order, so it's filled in another order, and its waves differ a
// little.
pub fn place_cell(edit world: World, spots: [Spot], pose: Pose = Pose {}) {
  world.fill(world.add(spots, pose), 0, usual_dose)
}

pub fn with_placed_rod(path: [Vec2] = rod_path(), pose: Pose = Pose {}) -> World {
  var world = World()
  place_cell(edit world, samples.stroke_along(path), pose: pose)
  world
}

// In a dish of the same size as an empty one.
pub fn with_slide(slide: Slide) -> World { specimens.lay_out(slide, World().aspect) }

// ## Looking at the dish

pub fn cell_in(world: World, id: Int) -> read Cell {
  world.dish.cells.get(id) else panic("no such cell")
}

pub fn numbers_in(world: World) -> List<Int> { world.dish.cells.keys().sorted() }

pub fn patches_of(world: World, id: Int) -> Int { cell_in(world, id).shape.spots.size }

pub fn patches_in(world: World) -> Int { world.dish.cells.keys().sum(id => patches_of(world, id)) }

// The usual dose for this many patches.
pub fn dose_for(patches: Int) -> Amounts { Amounts { min_d: 1000 * patches, min_e: 800 * patches } }

// What the flasks hold once this many patches have each had the usual dose.
pub fn flasks_after(patches: Int) -> Amounts {
  Amounts { min_d: 12_000_000 - 1000 * patches, min_e: 10_000_000 - 800 * patches }
}

pub fn expect_one_dose_each(world: World) {
  expect world.dish.flasks == flasks_after(patches_in(world))
}

// No patch of this cell is inside another's outline.
pub fn lies_apart(world: World, id: Int) -> Bool {
  places = places_of(world, id)
  world.bodies.all(
    (other_id, other) => other_id == id or places.all(place => other.cover_at(place) < 0.5)
  )
}

// The whole dish is in view, and every cell is inside its rim and lies apart. Only a daughter may
// touch another cell, in her first second, since she's born against her sister.
pub fn expect_apart(world: World) {
  expect world.size.x < world.view.x + 0.01 and world.size.y < world.view.y + 0.01
  for id, cell in world.dish.cells {
    for place in places_of(world, id) {
      room = world.size / 2 - place.abs()
      expect min(room.x, room.y) > 1.5
    }

    expect (cell.generation > 1 and cell.age < 360) or lies_apart(world, id)
  }
}

fn places_of(world: World, id: Int) -> List<Vec2> {
  pose = world.bodies.get(id)?.pose else panic("no such cell")
  cell_in(world, id).shape.spots.map(spot => pose.to_dish(figure.point_of(spot)))
}
