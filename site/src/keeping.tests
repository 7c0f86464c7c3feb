// Whose dish it is, and the dish of the student's that's kept for them to go back to.
import shading { Vec2, vec2 }
import ./hand { Tool }
import ./lab { Lab, Order, Settings, empty_lab, rinse_unseen }
import ./lab_helpers {
  Move, draw_rod, expect_in_order, make_move, order, paused, play, play_steps, point_of, point_on,
  press_at,
}
import ./stock { Amounts }
import ./world { World }
import ./world_helpers { run, wall_age }

// Draws the rod, and then shows Rods, in a phone's tall dish.
fn rods_after_my_own() -> Lab {
  var lab = empty_lab()
  lab.resize(0.8)
  draw_rod(edit lab, 0)
  order(edit lab, [:show(:rods)])
  lab
}

fn bare_corner(lab: Lab) -> Vec2 { point_of(lab, vec2(48, 64)) }

type Choice = dab(u8) | rinse_all | watch | clear | go_back | wait

// ## Whose dish it is

test "a slide isn't the student's for being pointed at, or pressed on where nothing can be drawn" {
  var lab = empty_lab()
  order(edit lab, [:show(:rods), :move(vec2(0, 0))])
  if each(false, true) { order(edit lab, [:press(vec2(0, 0)), :release]) }
  order(edit lab, [:show(:starfish), :go_back])
  expect lab.world.dish.cells.size == 1
}

test "a tap that changes nothing puts out a slide's light, and doesn't cost the kept dish" {
  (tool, is_on_cell) = each((Tool.draw, true), (Tool.rinse, false), (Tool.pour_min_d, false))
  var lab = rods_after_my_own()
  mine = copy lab.kept?.world
  press_at(edit lab, if is_on_cell { point_on(lab, 2) } else { bare_corner(lab) }, tool, steps: 6)
  expect lab.tour.slide is none and lab.chosen == (if is_on_cell { 2 } else { 6 })
  order(edit lab, [:show(:spiral), :go_back])
  expect lab.world.dish.cells.size == 1 and lab.world == mine and lab.kept is none
}

test "a slide that was pressed on and then left to divide is still only watched" {
  var lab = empty_lab()
  draw_rod(edit lab, 0)
  order(edit lab, [:show(:colony)])
  mine = copy lab.kept?.world
  press_at(edit lab, point_on(lab, 1), :draw, steps: 6)
  play(edit lab, 30s)
  expect lab.world.dish.cells.size == 2
  order(edit lab, [:go_back])
  expect lab.world == mine and lab.kept is none
}

test "a slide is the student's once it's poured into, rinsed, drawn on or has its switch flipped" {
  var lab = rods_after_my_own()
  (tool, cells) = each((some(Tool.rinse), 5), (some(:pour_min_d), 6), (some(:draw), 7), (none, 6))
  match tool {
    some(:draw) => press_at(edit lab, bare_corner(lab), :draw)
    some(other) => press_at(edit lab, point_on(lab, 2), other, steps: 30)
    none => order(edit lab, [:set_growth(true)])
  }

  changed = copy lab.world
  order(edit lab, [:show(:spiral), :go_back])
  expect lab.world == changed and changed.dish.cells.size == cells
}

// It's paused, so only the student can change anything.
test "whatever is done to a slide, it takes the kept dish's place just if it has been changed" (
  moves: [Move; 6],
) {
  set_time_limit(2m)
  var lab = empty_lab(), settings = paused, is_changed = false
  draw_rod(edit lab, 0)
  order(edit lab, [:show(:colony)])
  (mine, slide) = (copy lab.kept?.world, copy lab.world)
  for move in moves {
    make_move(edit lab, edit settings, move)
    if lab.world.dish != slide.dish or not lab.world.cells_grow { is_changed = true }

    // Any line ends as its dish is put aside, which may add to its cell.
    var ended = copy lab.world, hand = copy lab.hand, later = copy lab
    hand.break_off(edit ended)
    later.obey(:clear, settings)
    is_theirs = (is_changed or ended.dish != slide.dish) and not ended.dish.cells.is_empty()
    expect later.kept?.world == (if is_theirs { some(ended) } else { mine })
  }
}

// ## Going back to it

test "a dish that's put aside as its wall closes comes back as it was, and divides the same" {
  set_time_limit(3m)
  var lab = empty_lab()
  draw_rod(edit lab, 0)
  while wall_age(lab.world, 1) < 500 { lab.step(Settings {}) }
  var left = copy lab.world

  order(edit lab, [:show(:coil)])
  while lab.tour.slide == :coil { lab.step(Settings { speed: :fast }) }
  order(edit lab, [:show(:rings), :go_back])
  expect lab.world == left and lab.kept is none and lab.tour.slide is none
  expect lab.world.dish.flasks == Amounts { min_d: 11_543_000, min_e: 9_634_400 }

  // The tour would have moved on by then.
  play(edit lab, 60s)
  run(edit left, 60s)
  expect lab.world == left and left.dish.cells.keys() == [2, 3]
}

test "a colony that's put aside comes back with its own switch, record and cells" {
  set_time_limit(2m)
  var lab = empty_lab()
  order(edit lab, [:set_growth(true)])
  draw_rod(edit lab, 0)
  while lab.world.dish.cells.size < 4 and lab.world.steps < 5400 { lab.step(Settings {}) }
  left = copy lab.world
  order(edit lab, [:show(:rods)])
  play(edit lab, 5s)
  expect not lab.world.cells_grow and lab.world.dish.record == []
  order(edit lab, [:go_back])
  expect lab.world == left and left.cells_grow and left.dish.record.size == 3
}

test "a line that's still being drawn is kept, and filled when its dish comes back" {
  var lab = empty_lab()
  order(edit lab, [:press(point_of(lab, vec2(-12, 0))), :move(point_of(lab, vec2(12, 0)))])
  lab.step(Settings {})
  order(edit lab, [:clear, :move(point_of(lab, vec2(12, 30))), :release, :go_back])
  play(edit lab, 2s)
  expect lab.world.dish.cells.get(1)?.stock.supplied == Amounts { min_d: 457_000, min_e: 365_600 }
}

test "a tool that's held down as the dish is replaced draws nothing in it" {
  var lab = empty_lab()
  draw_rod(edit lab, 0)
  lab.obey(:press(point_of(lab, vec2(0, 30))), Settings { tool: each(Tool.rinse, :pour_min_d) })
  left = copy lab.world

  // This button picks the brush as it's clicked.
  lab.obey(:clear, Settings { tool: :draw })
  expect lab.kept?.world == left
}

test "going back swaps two dishes of the student's, and an empty one isn't kept" {
  var lab = empty_lab(), counts = List<Int>()
  draw_rod(edit lab, 0)
  order(edit lab, [:clear])
  draw_rod(edit lab, -20)
  draw_rod(edit lab, 20)
  for next in [Order.go_back, :go_back, :clear, :clear, :go_back, :go_back] {
    order(edit lab, [next])
    counts.push(lab.world.dish.cells.size)
  }

  expect counts == [1, 2, 0, 0, 2, 2] and lab.kept is none
}

test "whatever is chosen, the dish to go back to is the last one of the student's" (
  choices: [Choice; 12],
) {
  set_time_limit(2m)
  var lab = empty_lab(), is_changed = false
  var mine: World? = none
  for choice in choices {
    before = copy lab.world
    replaced = if is_changed and before.dish.cells.size > 0 { some(before) } else { none }
    match choice {
      :dab(x) => {
        order(edit lab, [:press(point_of(lab, vec2(F32(x % 4) * 30 - 45, -40))), :release])
        if lab.world.dish != before.dish { is_changed = true }
      }
      :rinse_all => for id in before.bodies.keys() { rinse_unseen(edit lab, id) }
      :watch | :clear => {
        order(edit lab, [if choice == :watch { Order.show(:starfish) } else { Order.clear }])
        if replaced is not none { mine = replaced }
        is_changed = false
      }
      :go_back => {
        order(edit lab, [:go_back])
        expect lab.world == (mine else before)
        if mine is not none { (mine, is_changed) = (replaced, true) }
      }
      :wait => play_steps(edit lab, 5)
    }

    expect lab.kept?.world == mine
  }

  expect_in_order(lab)
}
