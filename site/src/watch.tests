// Six patches in a row, with a cut between each pair: 0 and 1, 2 and 3, and 4 and 5.
const three_cuts = List.filled_by(3, k => Cut {
  facing: cuts.facings[0],
  level: k,
  severed: [Link { a: 2 * k, b: 2 * k + 1 }],
})

fn show(edit watch: Watch, stuck: [Size], times: Int) {
  for _ in 0..times { watch.read(stuck.map(count => Patch { stuck: count })) }
}

test "the verdict is the lowest cut, and comes at the 220th reading and no sooner" {
  var watch = Watch(three_cuts, 6)
  show(edit watch, [900, 900, 100, 500, 200, 200], 219)
  expect watch.verdict() is none
  show(edit watch, [900, 900, 100, 500, 200, 200], 1)
  expect watch.verdict() == three_cuts[2]
}

test "a low is clear at 79% of the lining's average, and not at 81%" {
  var clear = Watch(three_cuts, 6), faint = Watch(three_cuts, 6)
  show(edit clear, [1105, 1105, 790, 790, 1105, 1105], 1000)
  show(edit faint, [1095, 1095, 810, 810, 1095, 1095], 1000)
  expect clear.verdict() == three_cuts[1] and faint.verdict() is none
}

test "it's the average that counts, and not the moment" {
  var watch = Watch(three_cuts, 6)
  for _ in 0..10 {
    show(edit watch, [1000, 1000, 300, 300, 0, 0], 25)
    show(edit watch, [0, 0, 300, 300, 1000, 1000], 25)
  }

  expect watch.verdict() == three_cuts[1]
}

test "a wave that visits everywhere in turn leaves no clear low" {
  var watch = Watch(three_cuts, 6)
  for turn in 0..60 {
    show(edit watch, List.filled_by(6, at => Size(if at / 2 == turn % 3 { 900 } else { 0 })), 18)
    expect watch.verdict() is none
  }
}

test "a low that fills in has to start over" {
  var watch = Watch(three_cuts, 6)
  show(edit watch, [900, 900, 600, 600, 900, 900], 210)
  show(edit watch, [0, 0, 90_000, 90_000, 0, 0], 1)
  expect watch.candidates[1].low_for == 0
}

test "a tie goes to the first, and an empty cell or one with no cuts waits" {
  var tied = Watch(three_cuts, 6), empty = Watch(three_cuts, 6), uncuttable = Watch([], 6)
  show(edit tied, [100, 100, 900, 900, 100, 100], 300)
  show(edit empty, [0, 0, 0, 0, 0, 0], 300)
  show(edit uncuttable, [100, 100, 900, 900, 100, 100], 300)
  expect tied.verdict() == three_cuts[0]
  expect empty.verdict() is none and uncuttable.verdict() is none
}

test "only attached MinD is measured, with or without a MinE on it" {
  var watch = Watch([], 1)
  watch.read([Patch { ready: 1, spent: 2, keen: 4, folded: 8, stuck: 16, pairs: 32 }])
  expect watch.exposure == [48]
}

test "old readings fade to half in about 140, and a steady level settles at 200 times itself" {
  var watch = Watch([], 2)
  show(edit watch, [1_000_000, 500], 1)
  show(edit watch, [0, 500], 138)
  expect 500_000 < watch.exposure[0] < 502_000
  show(edit watch, [0, 500], 3000)
  expect watch.exposure[0] < 200 and watch.exposure[1] == 200 * 500
}

test "when the waves change, the verdict moves to the new low" {
  var watch = Watch(three_cuts, 6)
  show(edit watch, [100, 100, 900, 900, 900, 900], 2000)
  show(edit watch, [900, 900, 900, 900, 100, 100], 300)
  expect watch.verdict() == three_cuts[2]
}

test "a second low that has been clear for longer doesn't win, and the cell waits for the lowest" {
  var watch = Watch(three_cuts, 6)
  show(edit watch, [500, 500, 9000, 9000, 5000, 5000], 150)
  while watch.candidates[2].low_for == 0 { show(edit watch, [500, 500, 9000, 9000, 0, 0], 1) }
  show(edit watch, [3000, 3000, 9000, 9000, 0, 0], 85)
  show(edit watch, [200_000, 200_000, 900_000, 900_000, 0, 0], 1)
  expect watch.candidates[0].low_for >= 90 and watch.verdict() is none
  show(edit watch, [3000, 3000, 9000, 9000, 0, 0], 3)
  expect watch.verdict() == three_cuts[2]
}
