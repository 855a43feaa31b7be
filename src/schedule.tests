test "the rate climbs in equal steps, and then stays at the peak" {
  cell = Cell { warmup: 4, peak: 2.0 }
  expect [1, 2, 3, 4, 5, 1000].map(step => cell.rate_at(step)) == [0.5, 1.0, 1.5, 2.0, 2.0, 2.0]
}

test "without a warmup, the first step is at the peak" {
  expect Cell { warmup: each(0, 1), peak: 0.3 }.rate_at(1) == 0.3
}

// In floats, 0.1 * 3 / 3 is above 0.1, and the largest peak times a step isn't finite.
test "rounding doesn't move the step at which the peak is reached" {
  cell = Cell { warmup: each(3, 49, 1_000_000_007), peak: each(0.1, 1e-300, F64.max_value()) }
  expect 0.0 < cell.rate_at(1) <= cell.rate_at(cell.warmup - 1) < cell.peak
  expect cell.rate_at(cell.warmup) == cell.peak
}
