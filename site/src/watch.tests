// Six patches in a row, with a cut between each pair: 0 and 1, 2 and 3, and 4 and 5.
const three_cuts = List.filled_by(3, k => Cut {
  facing: cuts.facings[0],
  level: k,
  severed: [Link { a: 2 * k, b: 2 * k + 1 }],
})

fn show(edit watch: Watch, stuck: [Size], times: Int) {
  for _ in 0..times { watch.read(stuck.map(count => Patch { stuck: count })) }
}

test "the verdict is the lowest cut, and comes at the 220th reading and no sooner" {
  var watch = Watch(three_cuts, 6)
  show(edit watch, [900, 900, 100, 500, 200, 200], 219)
  expect watch.verdict() is none
  show(edit watch, [900, 900, 100, 500, 200, 200], 1)
  expect watch.verdict() == three_cuts[2]
}

test "a low is clear at 79% of the lining's average, and not at 81%" {
  var clear = Watch(three_cuts, 6), faint = Watch(three_cuts, 6)
  show(edit clear, [1105, 1105, 790, 790, 1105, 1105], 1000)
  show(edit faint, [1095, 1095, 810, 810, 1095, 1095], 1000)
  expect clear.verdict() == three_cuts[1] and faint.verdict() is none
}

test "it's the average that counts, and not the moment" {
  var watch = Watch(three_cuts, 6)
  for _ in 0..10 {
    show(edit watch, [1000, 1000, 300, 300, 0, 0], 25)
    show(edit watch, [0, 0, 300, 300, 1000, 1000], 25)
  }

  expect watch.verdict() == three_cuts[1]
}

test "a wave that visits everywhere in turn leaves no clear low" {
  var watch = Watch(three_cuts, 6)
  for turn in 0..60 {
    show(edit watch, List.filled_by(6, at => Size(if at / 2 == turn % 3 { 900 } else { 0 })), 18)
    expect watch.verdict() is none
  }
}

test "a low that fills in has to start over" {
  var watch = Watch(three_cuts, 6)
  show(edit watch, [900, 900, 600, 600, 900, 900], 210)
  show(edit watch, [0, 0, 90_000, 90_000, 0, 0], 1)
  expect watch.candidates[1].low_for == 0
}

test "a tie goes to the first, and an empty cell or one with no cuts waits" {
  var tied = Watch(three_cuts, 6), empty = Watch(three_cuts, 6), uncuttable = Watch([], 6)
  show(edit tied, [100, 100, 900, 900, 100, 100], 300)
  show(edit empty, [0, 0, 0, 0, 0, 0], 300)
  show(edit uncuttable, [100, 100, 900, 900, 100, 100], 300)
  expect tied.verdict() == three_cuts[0]
  expect empty.verdict() is none and uncuttable.verdict() is none
}

test "only attached MinD is measured, with or without a MinE on it" {
  var watch = Watch([], 1)
  watch.read([Patch { ready: 1, spent: 2, keen: 4, folded: 8, stuck: 16, pairs: 32 }])
  expect watch.exposure == [48]
}
