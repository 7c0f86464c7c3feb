import shading { vec2 }
import ./body { Pose }
import ./figure

fn with_rod(length: F32) -> World {
  var world = World()
  id = world.add(figure.stroke([vec2(0, 0), vec2(length, 0)], 6.8), Pose {})
  world.fill(id, 0, dish.usual_dose)
  world
}

test "a rod goes through each stage in turn" {
  var world = with_rod(24), seen = List<Text>()
  while notes_on(world, 1).chosen is some(rod) {
    word = rod.status.sentence().first_bytes(7)
    if seen.last() != word { seen.push(word) }
    for _ in 0..10 { world.step() }
  }

  expect seen == ["It need", "Settlin", "Measuri", "A clear", "Dividin"]
}

test "a rod's bars dip below the mark at its middle" {
  var world = with_rod(24)
  for _ in 0..800 { world.step() }
  rod = notes_on(world, 1).chosen else panic("it's gone")
  lowest = rod.bars.find_where(bar => bar.is_lowest) else panic("none is lowest")
  expect (2 * lowest + 1 - rod.bars.size).abs() <= 2 and rod.bars.count(bar => bar.is_lowest) == 1
  expect rod.status == :holding(rod.bars[lowest].percent)
  expect rod.bars[lowest].percent < 80 < rod.bars[0].percent
}

test "a short rod can't be cut, and a flooded one has no clear low" {
  var short = with_rod(10), flooded = with_rod(24)
  flooded.fill(1, 0, Amounts { min_e: 9000 })
  for _ in 0..1500 {
    short.step()
    flooded.step()
  }

  expect notes_on(short, 1).chosen?.status == :uncuttable
  expect notes_on(flooded, 1).chosen?.status is some(:no_clear_low(90..=100))
}
