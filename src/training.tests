import ./samples { parabola, setup_for, train_alone }

test "a run whose loss never grows finishes" {
  expect train_alone(parabola(100), Cell { warmup: 0, peak: each(0.01, 0.5, 1.0) }) == :finished
}

// At this rate the losses are 4, 16, 64 and so on.
const too_fast = Cell { warmup: 0, peak: 1.5 }

test "a run diverges at the first step that takes its loss past the multiple" {
  expect train_alone(parabola(100, 15.9), too_fast) == :diverged(Divergence { step: 2, loss: 16.0 })
  expect train_alone(parabola(100, 16.0), too_fast) == :diverged(Divergence { step: 3, loss: 64.0 })
}

test "the last step can diverge, but none is taken beyond the budget" {
  expect train_alone(parabola(2), too_fast) == :diverged(Divergence { step: 2, loss: 16.0 })
  expect train_alone(parabola(1), too_fast) == :finished
}

// The rates are 0.75, 1.5, 1.5 and 1.5, so the losses are 0.25, 1, 4 and 16.
test "a run follows its warmup" {
  expect train_alone(parabola(100), Cell { warmup: 2, peak: 1.5 })
    == :diverged(Divergence { step: 4, loss: 16.0 })
}

test "a loss that isn't finite diverges, even if the limit isn't finite either" {
  setup = setup_for("0,2", [1, 1], 0, 5, F64.max_value()) else panic("the loss is 4")
  expect train_alone(setup, Cell { warmup: 0, peak: 1e300 })
    == :diverged(Divergence { step: 1, loss: F64.infinity() })
}

test "a loss that isn't a number diverges" {
  // After one step, an output is the sum of infinities of opposite signs.
  setup = setup_for("1e150,1e150,0\n1e150,-1e150,0", [2, 1], 0, 5, 10.0) else panic("it's finite")
  expect train_alone(setup, Cell { warmup: 0, peak: 1e300 })
      is :diverged(Divergence { step: 1, loss })
    and loss.is_nan()
}

test "there's no setup if the loss isn't finite before training" {
  expect setup_for("0,1e200", [1, 1], 0, 5, 10.0) is none
}
