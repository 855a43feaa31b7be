test "seeds are put in order, and repeats are dropped" {
  expect Seeds.of([7, 10, -2, 1, 7])?.numbers == [-2, 1, 7, 10]
  expect Seeds.of([]) is none
}
