import shading { vec2 }
import ./samples { is_one_piece }
import ./world_helpers { cell_in, drag, run_steps }

data Gesture { tool: Tool, from: (i8, i8), to: (i8, i8) }

test "each pipette pours its own protein, where it's held" {
  var world = World()
  drag(edit world, [vec2(-20, 0), vec2(20, 0)], fills: false)
  run_steps(edit world, 5)
  drag(edit world, [vec2(-20, 0)], tool: :pour_min_d)
  drag(edit world, [vec2(20, 0)], tool: :pour_min_e)
  drag(edit world, [vec2(0, 30)], tool: :pour_min_e)
  rod = cell_in(world, 1)
  expect rod.stock.has_both_proteins()
  for at, spot in rod.shape.spots {
    expect rod.stock.patches[at].total(:min_d) == 0 or spot.x < -14
    expect rod.stock.patches[at].total(:min_e) == 0 or spot.x > 14
  }
}

test "whatever the hand does, each cell is in one piece and has a body" (gestures: [Gesture; 4]) {
  var world = World()
  for Gesture { tool, from, to } in gestures {
    drag(
      edit world,
      [from, to].map(((x, y)) => vec2(F32(x), F32(y)) * 0.15 + vec2(55, 35)),
      tool: tool,
    )
    world.step()
  }

  expect Set.of(world.bodies.keys()) == Set.of(world.dish.cells.keys())
  for _, cell in world.dish.cells {
    expect is_one_piece(cell.shape.spots)
    expect Set.of(cell.shape.spots).size == cell.shape.spots.size
  }
}

test "a tool that's only pointed at a cell does nothing to it" (tool: Tool) {
  var world = World(), hand = Hand { tool }
  drag(edit world, [vec2(-20, 0), vec2(20, 0)], fills: false)
  before = copy world.dish
  hand.press(edit world, vec2(0, 90))
  hand.release(edit world)
  hand.move_to(edit world, vec2(0, 0))
  hand.work(edit world)
  expect world.dish == before
}
