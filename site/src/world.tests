import ./cell
import ./watch
import ./world_helpers { run, with_placed_rod }

test "a rod pinches in at its middle, and its daughters start where its halves were" {
  var world = with_placed_rod(pose: Pose { at: vec2(30, 10), angle: 1.57 })
  var mother = world.bodies.values()[0]
  while world.last_division is none and world.steps < 2400 {
    mother = world.bodies.values()[0]
    world.step()
  }

  dent_at = mother.outline.bounds.number_of(Spot { x: 0, y: 0 }) else panic("it's out of bounds")
  expect mother.groove.dent_at(dent_at) > 0.35 and mother.groove.dent_at(dent_at + 10) < 0.01
  expect world.bodies.keys() == [2, 3] and world.dish.cells.keys() == [2, 3]
  expect world.ripples.size == 1 and (world.ripples[0].widest.at - mother.pose.at).length() < 2
  for k, daughter in world.bodies.values() {
    expect (daughter.pose.at - mother.pose.to_dish(vec2(F32(k * 18 - 9), 0))).length() < 1.2
  }
}

test "both daughters keep a rhythm, and each has her own" {
  var world = with_placed_rod()
  run(edit world, 45s)
  periods = world.bodies.values().map(body => body.rhythm.period() else 0)
  expect periods.size == 2 and periods.all(period => 150 < period < 300)
  expect periods[0] != periods[1]
}

test "a low has to hold for 6 seconds, and a wall's last gap stays open for about 4" {
  ticks_a_second = steps_a_second * ticks_a_step
  expect ticks_a_second == cell.ticks_a_second
  expect watch.patience * cell.reading_interval == 6 * ticks_a_second
  expect (2600 - cell.pinching_time) / ticks_a_second == 4
}
