fn row_of(mother: Int, percent: Int) -> Row {
  Row {
    seconds: 3600 + mother,
    mother,
    generation: 6,
    age: 33,
    patches: 2000,
    first: 2 * mother,
    first_patches: 20 * percent,
    second: 2 * mother + 1,
    second_patches: 2000 - 20 * percent,
    percent,
  }
}

test "40% is near the middle, and 39% isn't" {
  expect summary_of([row_of(1, 40), row_of(2, 39), row_of(3, 50)])
    == "3 divisions so far. 2 of 3 were near the middle, which is 40% or more."
  expect summary_of([row_of(1, 39)])
    == "1 division so far. 0 of 1 were near the middle, which is 40% or more."
}

test "the file has the oldest row first, and plain numbers" {
  expect csv_of([row_of(1, 40), row_of(2, 25)]) == """
    seconds,mother,generation,age,patches,first,first_patches,second,second_patches,percent
    3601,1,6,33,2000,2,800,3,1200,40
    3602,2,6,33,2000,4,500,5,1500,25

    """
}
