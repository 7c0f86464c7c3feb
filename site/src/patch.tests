fn after(ticks: Int, take start: Patch) -> Patch {
  var patch = start, luck: Luck = 0
  for _ in 0..ticks {
    luck = next_luck(luck)
    patch.react(luck)
  }

  patch
}

test "MinD sticks far faster where its own kind has stuck" {
  on_bare_lining = after(5, Patch { ready: 1000 }).stuck
  beside_others = after(5, Patch { ready: 1000, stuck: 500 }).stuck - 500
  expect on_bare_lining < 5 and beside_others > 200
}

test "MinD stays on the lining until MinE pries it loose" {
  expect after(300, Patch { stuck: 1000 }).attached(:min_d) == 1000
  expect after(300, Patch { stuck: 1000, keen: 800 }).attached(:min_d) < 300
}

test "MinE can't attach to bare lining" {
  expect after(100, Patch { keen: 400, folded: 400 }).attached(:min_e) == 0
}

test "free molecules spread faster than attached ones" {
  var full = Patch { ready: 1000, folded: 500, stuck: 1000 }, empty = Patch {}
  mingle(edit full, edit empty, 32_768)
  expect empty == Patch { ready: 439, folded: 220, stuck: 37 }
}

test "a lone molecule still moves now and then, in either direction" {
  var here: Size = 1, there: Size = 0
  level(edit here, edit there, creeps, certain - 1)
  expect (here, there) == (0, 1)
  level(edit here, edit there, creeps, 0)
  expect (here, there) == (1, 0)
}
