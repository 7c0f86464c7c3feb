// When and where the cells of a world divide.
import shading { direction, vec2 }
import ./body { Pose }
import ./shape { Spot }
import ./watch
import ./world { World, steps_a_second, ticks_a_step }
import ./world_helpers { drag, hold, patches_of, run, with_drawn_rod, with_placed_rod }
import ./cell

// Draws a rod that's this long from tip to tip, and returns its smaller daughter's share of the
// area.
fn percent_at_first_division(length: Int, angle: F32) -> Int {
  var world = World()
  reach = direction(angle) * (F32(length) / 2 - 6.8)
  drag(edit world, [-reach + 0.3, reach + 0.3])
  while world.last_division is none and world.steps < 6000 { world.step() }
  (first, second) = (patches_of(world, 2), patches_of(world, 3))
  min(first, second) * 100 / (first + second)
}

fn period_of(world: World) -> Int {
  world.bodies.get(1)?.rhythm.period() else panic("it has no rhythm")
}

test "a rod pinches in at its middle, and its daughters start where its halves were" {
  var world = with_placed_rod(pose: Pose { at: vec2(30, 10), angle: 1.57 })
  var mother = world.bodies.values()[0]
  while world.last_division is none and world.steps < 2400 {
    mother = world.bodies.values()[0]
    world.step()
  }

  dent_at = mother.outline.bounds.number_of(Spot { x: 0, y: 0 }) else panic("it's out of bounds")
  expect mother.groove.dent_at(dent_at) > 0.35 and mother.groove.dent_at(dent_at + 10) < 0.01
  expect world.bodies.keys() == [2, 3] and world.dish.cells.keys() == [2, 3]
  expect world.ripples.size == 1 and (world.ripples[0].widest.at - mother.pose.at).length() < 2
  for k, daughter in world.bodies.values() {
    expect (daughter.pose.at - mother.pose.to_dish(vec2(F32(k * 18 - 9), 0))).length() < 1.2
  }
}

test "both daughters keep a rhythm, and each has her own" {
  var world = with_placed_rod()
  run(edit world, 45s)
  periods = world.bodies.values().map(body => body.rhythm.period() else 0)
  expect periods.size == 2 and periods.all(period => 150 < period < 300)
  expect periods[0] != periods[1]
}

test "a low has to hold for 6 seconds, and a wall's last gap stays open for about 4" {
  ticks_a_second = steps_a_second * ticks_a_step
  expect ticks_a_second == cell.ticks_a_second
  expect watch.patience * cell.reading_interval == 6 * ticks_a_second
  expect (2600 - cell.pinching_time) / ticks_a_second == 4
}

test "a drawn rod 32 to 38 patches long divides at its middle, whichever way it lies" {
  set_time_limit(2m)
  expect percent_at_first_division(each(32..=38), each(0, 0.6, 1.57, 2.3)) >= 44
}

test "a drawn rod 44 to 74 patches long first divides nearer one end" {
  set_time_limit(2m)
  expect 20 <= percent_at_first_division(44 + 6 * each(0..=5), each(0, 2.3)) <= 33
}

test "a flood of MinE quickens a rod's waves, and leaves it no clear low" {
  set_time_limit(2m)
  var world = with_drawn_rod()
  run(edit world, 15s)
  before = period_of(world)

  // That's 10 seconds' worth, or the whole flask.
  hold(edit world, :pour_min_e, vec2(0, 0), each(600, 3600))
  run(edit world, 40s)
  expect period_of(world) * 2 < before and world.last_division is none
}

test "a rod that's filled by hand divides, unless both proteins are poured in at its very middle" {
  set_time_limit(2m)
  (x, divides) = each((0, false), (3, true), (12, true))
  var world = with_drawn_rod(fills: false)
  hold(edit world, :pour_min_d, vec2(F32(x), 0), 150)
  hold(edit world, :pour_min_e, vec2(F32(x), 0), 120)
  run(edit world, 120s)
  expect (world.last_division is not none) == divides
}
