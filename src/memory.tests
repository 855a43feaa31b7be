fn check_for(widths: [dataset.Width], runs: Int, limit: Int?, seed_count: SeedCount = 1) {
  shape = Shape.of(widths) else panic("that's a shape")
  check_room(shape, dataset.parse("0,1,1\n1,1,0\n", 3), seed_count, runs, limit)
}

// There are 6 numbers in the examples, 13 weights and biases, and 6 units.
test "a search fits if the limit covers what's shared, and each of its runs" {
  (runs, bytes) = each((1, 664), (4, 1888))
  check_for([2, 3, 1], runs, bytes)
  expect check_for([2, 3, 1], runs, bytes - 1) fails Shortage { .. }
}

// A start has 208 bytes of numbers, 320 of bookkeeping and 52 for rounding.
test "each further seed needs room for its start, but not for the examples" {
  (seed_count, runs, bytes) = each((2, 1, 664 + 580), (11, 4, 1888 + 5800))
  check_for([2, 3, 1], runs, bytes, seed_count)
  expect check_for([2, 3, 1], runs, bytes - 1, seed_count) fails Shortage { .. }
}

test "a need that's beyond any Int is refused, unless there's no limit" {
  expect check_for([2, 1 << 55, 1], 256, Int.max_value()) fails Shortage { .. }
  check_for([2, 1 << 55, 1], 256, none)
}

test "a refusal says how much memory is needed" {
  expect "{Shortage { needed_bytes: 3e8, limit_bytes: 1e8, runs: 4 }}"
    == "training 4 at a time needs about 287 MB of memory, but the limit is 95 MB"
}
