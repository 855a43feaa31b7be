test "the rate climbs in equal steps, and then stays at the peak" {
  cell = Cell { warmup: 4, peak: 2.0 }
  expect [1, 2, 3, 4, 5, 1000].map(step => cell.rate_at(step, 1000, none))
    == [0.5, 1.0, 1.5, 2.0, 2.0, 2.0]
}

test "without a warmup, the first step is at the peak" {
  expect Cell { warmup: each(0, 1), peak: 0.3 }.rate_at(1, 10, none) == 0.3
}

// In floats, 0.1 * 3 / 3 is above 0.1, and the largest peak times a step isn't finite.
test "rounding doesn't move the step at which the peak is reached" {
  cell = Cell { warmup: each(3, 49, 1_000_000_007), peak: each(0.1, 1e-300, F64.max_value()) }
  final_rate: Rate? = each(none, some(0.0))
  rates = [1, cell.warmup - 1, cell.warmup].map(step => cell.rate_at(step, 1 << 40, final_rate))
  expect 0.0 < rates[0] <= rates[1] < cell.peak
  expect rates[2] == cell.peak
}

fn Cell.rates(self, steps: Step, final_rate: Rate?) -> List<F64> {
  List.filled_by(steps, taken => @rate_at(taken + 1, steps, final_rate))
}

test "after the warmup, the rate moves to the final one in equal steps" {
  expect Cell { warmup: 2, peak: 1.5 }.rates(6, 0.5) == [0.75, 1.5, 1.25, 1.0, 0.75, 0.5]
}

test "without a warmup, the line starts from the peak at the first step" {
  expect Cell { warmup: each(0, 1), peak: 1.0 }.rates(5, 0.0) == [1.0, 0.75, 0.5, 0.25, 0.0]
}

test "a warmup that fills the budget ends at the peak, whatever the final rate" {
  final_rate: Rate = each(0.0, 0.5, 9.0)
  expect Cell { warmup: 4, peak: 2.0 }.rates(4, final_rate) == [0.5, 1.0, 1.5, 2.0]
  expect Cell { warmup: each(0, 1), peak: 2.0 }.rates(1, final_rate) == [2.0]
}

test "a final rate that equals the peak changes nothing" {
  cell = Cell { warmup: each(0, 3), peak: each(0.1, 5e-324, F64.max_value()) }
  expect cell.rates(49, cell.peak) == cell.rates(49, none)
}

// In floats, 0.7 - (0.7 - 0.1) is below 0.1, and 0.7 - 1e-300 is 0.7.
test "rounding doesn't move the last step off the final rate, or another below it" {
  cell = Cell { warmup: 2, peak: each(0.7, 1e300, F64.max_value()) }
  final_rate: Rate = each(0.0, 1e-300, 0.1)
  steps: Step = each(4, 49, 1_000_000_000_000)
  rates = [3, steps - 1, steps].map(step => cell.rate_at(step, steps, final_rate))
  expect cell.peak > rates[0] >= rates[1] > final_rate
  expect rates[2] == final_rate
}
