fn check_for(widths: [dataset.Width], runs: Int, limit: Int?) {
  shape = Shape.of(widths) else panic("that's a shape")
  check_room(shape, dataset.parse("0,1,1\n1,1,0\n", 3), runs, limit)
}

// There are 6 numbers in the examples, 13 weights and biases, and 6 units.
test "a search fits if the limit covers what's shared, and each of its runs" {
  (runs, bytes) = each((1, 664), (4, 1888))
  check_for([2, 3, 1], runs, bytes)
  expect check_for([2, 3, 1], runs, bytes - 1) fails Shortage { .. }
}

test "a need that's beyond any Int is refused, unless there's no limit" {
  expect check_for([2, 1 << 55, 1], 256, Int.max_value()) fails Shortage { .. }
  check_for([2, 1 << 55, 1], 256, none)
}

test "a refusal says how much memory is needed" {
  expect "{Shortage { needed_bytes: 3e8, limit_bytes: 1e8, runs: 4 }}"
    == "training 4 at a time needs about 287 MB of memory, but the limit is 95 MB"
}
