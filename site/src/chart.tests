fn row_of(patches: Int) -> Row {
  Row {
    seconds: 20,
    mother: 1,
    generation: 1,
    age: 20,
    patches,
    first: 2,
    first_patches: patches / 2,
    second: 3,
    second_patches: patches - patches / 2,
    percent: 49,
  }
}

test "the axis has round marks, and reaches the largest mother" {
  expect patch_marks([]) == [0, 250, 500, 750, 1000]
  expect patch_marks([row_of(1000), row_of(420)]) == [0, 250, 500, 750, 1000]
  expect patch_marks([row_of(420), row_of(1001)]) == [0, 500, 1000, 1500, 2000]
  expect patch_marks([row_of(7500)]) == [0, 2000, 4000, 6000, 8000]
}
