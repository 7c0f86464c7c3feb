import shading { vec2 }
import ./lab { empty_lab, rinse_unseen }
import ./lab_helpers { draw_rod, lab_of_rods, lineage_of, order, play, point_of }

fn row_of(mother: Int, percent: Int) -> Row {
  Row {
    seconds: 3600 + mother,
    mother,
    generation: 6,
    age: 33,
    patches: 2000,
    first: 2 * mother,
    first_patches: 20 * percent,
    second: 2 * mother + 1,
    second_patches: 2000 - 20 * percent,
    percent,
  }
}

test "40% is near the middle, and 39% isn't" {
  expect summary_of([row_of(1, 40), row_of(2, 39), row_of(3, 50)])
    == "3 divisions so far. 2 of 3 were near the middle, which is 40% or more."
  expect summary_of([row_of(1, 39)])
    == "1 division so far. 0 of 1 were near the middle, which is 40% or more."
}

test "the file has the oldest row first, and plain numbers" {
  expect csv_of([row_of(1, 40), row_of(2, 25)]) == """
    seconds,mother,generation,age,patches,first,first_patches,second,second_patches,percent
    3601,1,6,33,2000,2,800,3,1200,40
    3602,2,6,33,2000,4,500,5,1500,25

    """
}

test "the rows say who a cell's mother is, and who her daughters are" {
  rows = [row_of(1, 40), row_of(3, 50)]
  expect [1, 2, 3, 7].map(id => mother_of(id, rows)) == [none, some(1), some(1), some(3)]
  expect [1, 2, 3].map(id => daughters_of(id, rows)) == [some((2, 3)), none, some((6, 7))]
}

test "a division adds one row, with the dish's time and the mother's own age" {
  var lab = empty_lab()
  play(edit lab, 7s)
  draw_rod(edit lab, 0)
  play(edit lab, 25s)
  expect lab.world.dish.record == [
    Row {
      seconds: 27,
      mother: 1,
      generation: 1,
      age: 20,
      patches: 457,
      first: 2,
      first_patches: 222,
      second: 3,
      second_patches: 235,
      percent: 48,
    },
  ]
}

test "a daughter that's drawn on keeps her generation, her mother and her age" {
  var lab = empty_lab()
  draw_rod(edit lab, 0)
  play(edit lab, 30s)
  tip = lab.world.bodies.get(3)?.pose.at else panic("it didn't divide")
  order(edit lab, [:press(point_of(lab, tip)), :move(point_of(lab, tip + vec2(19, 0)))])
  order(edit lab, [:release])
  expect lineage_of(lab, 3).ends_with("generation 2, from cell 1")
  play(edit lab, 30s)
  [first, second] = lab.world.dish.record else panic("it didn't divide again")
  expect (second.mother, second.generation) == (3, 2)
  expect (second.seconds - first.seconds - second.age) is 0 | 1
  expect lineage_of(lab, 5) == "{second.second_patches} patches, generation 3, from cell 3"
}

test "cells that divide in the same step each get a row, which a rinse leaves alone" {
  var lab = lab_of_rods(3)
  play(edit lab, 25s)
  rows = copy lab.world.dish.record
  expect rows.map(row => (row.mother, row.first, row.second)) == [(1, 4, 5), (2, 6, 7), (3, 8, 9)]
  for id in 4..=8 { rinse_unseen(edit lab, id) }
  expect lab.world.dish.record == rows and lineage_of(lab, 9).ends_with("from cell 3")

  order(edit lab, [:clear])
  expect lab.world.dish.record == []
  order(edit lab, [:go_back])
  expect lab.world.dish.record == rows
}
