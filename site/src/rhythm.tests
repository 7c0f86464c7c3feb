import ./samples { box }

fn hear(count: Int, level: fn(Int) -> Int) -> Rhythm {
  var rhythm = Rhythm { tip: 0 }
  for at in 0..count { rhythm.listen([Patch { stuck: level(at) }], true) }
  rhythm
}

test "the period is the time between beats, however they wobble" {
  expect hear(500, at => if at % 40 < 15 { 900 - at % 2 * 500 } else { 0 }).period() == 200
}

test "a level lining, a faint shimmer and a single rise have no period" {
  expect hear(0, _ => 0).period() is none and hear(200, _ => 700).period() is none
  expect hear(200, at => 700 + at % 20 * 5).period() is none
  expect hear(150, at => at * 6).period() is none
}

test "a cell that has stopped beating is forgotten in the end" {
  expect hear(400, at => if at < 200 { at % 40 * 25 } else { 0 }).period() is none
}

test "a rod is listened to at one of its ends" {
  expect box(30, 5)[Rhythm(box(30, 5)).tip].x is 0 | 29
}
