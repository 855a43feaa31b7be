import ./samples { parabola, setup_for, train_alone, xor_with }

test "a run whose loss never grows finishes" {
  expect train_alone(parabola(100), Cell { warmup: 0, peak: each(0.01, 0.5, 1.0) }) == :finished
}

// At this rate the losses are 4, 16, 64 and so on.
const too_fast = Cell { warmup: 0, peak: 1.5 }

test "a run diverges at the first step that takes its loss past the multiple" {
  expect train_alone(parabola(100, 15.9), too_fast)
    == :diverged(Divergence { seed: 0, step: 2, loss: 16.0 })
  expect train_alone(parabola(100, 16.0), too_fast)
    == :diverged(Divergence { seed: 0, step: 3, loss: 64.0 })
}

test "the last step can diverge, but none is taken beyond the budget" {
  expect train_alone(parabola(2), too_fast)
    == :diverged(Divergence { seed: 0, step: 2, loss: 16.0 })
  expect train_alone(parabola(1), too_fast) == :finished
}

// The rates are 0.75, 1.5, 1.5 and 1.5, so the losses are 0.25, 1, 4 and 16.
test "a run follows its warmup" {
  expect train_alone(parabola(100), Cell { warmup: 2, peak: 1.5 })
    == :diverged(Divergence { seed: 0, step: 4, loss: 16.0 })
}

// With these rates the losses are 0.25, 1, 2.25, 2.25, 0.5625 and 0.
test "a run winds down to the final rate, and is judged on the way" {
  cell = Cell { warmup: 2, peak: 1.5 }
  expect train_alone(parabola(6, 2.25, final_rate: 0.5), cell) == :finished
  expect train_alone(parabola(6, 2.24, final_rate: 0.5), cell)
    == :diverged(Divergence { seed: 0, step: 3, loss: 2.25 })
}

test "a step at a rate of 0 counts, and leaves the loss as it was" {
  setup = parabola(2, final_rate: 0.0)
  var run = Run(setup, too_fast, 0)
  expect run.step() is none and run.measurement.loss == 4.0
  expect run.step() == :finished and run.measurement.loss == 4.0
}

// The first step leaves the loss finite, but not its slope.
test "a slope that has overflowed diverges at any rate, even 0" {
  setup = setup_for("1.3e154,0", [1, 1], [1], 2, 10.0, each(0.0, 7e-309))
  expect train_alone(setup, Cell { warmup: 0, peak: 7e-309 })
    is :diverged(Divergence { step: 2, .. })
}

// The seed makes no difference on the parabola, so only other rates could change a seed's loss.
test "all of a cell's seeds train with the same rates" (seeds: [i16; 3]) {
  setup = parabola(6, final_rate: 0.5, seeds: seeds.map(seed => Int(seed)))
  for seed_id in 0..setup.starts.size {
    var run = Run(setup, Cell { warmup: 2, peak: 1.5 }, seed_id)
    var losses = List<F64>()
    while run.outcome is none {
      _ = run.step()
      losses.push(run.measurement.loss)
    }

    expect losses == [0.25, 1.0, 2.25, 2.25, 0.5625, 0.0]
  }
}

test "a loss that isn't finite diverges, even if the limit isn't finite either" {
  setup = setup_for("0,2", [1, 1], [0], 5, F64.max_value())
  expect train_alone(setup, Cell { warmup: 0, peak: 1e300 })
    == :diverged(Divergence { seed: 0, step: 1, loss: F64.infinity() })
}

test "a loss that isn't a number diverges" {
  // After one step, an output is the sum of infinities of opposite signs.
  setup = setup_for("1e150,1e150,0\n1e150,-1e150,0", [2, 1], [0], 5, 10.0)
  expect train_alone(setup, Cell { warmup: 0, peak: 1e300 })
      is :diverged(Divergence { seed: 0, step: 1, loss })
    and loss.is_nan()
}

test "there's no setup if the loss isn't finite before training" {
  expect setup_for("0,1e200", [1, 1], [0], 5, 10.0) fails BadStart { seed: 0, .. }
}

// The loss is the square of 1.3e154 times the one weight, which is too large for seeds 9 and 16.
test "a setup is refused for the lowest seed whose loss isn't finite" {
  expect setup_for("1.3e154,0", [1, 1], [16, 1, 9], 5, 10.0) fails BadStart { seed: 9, .. }

  expect setup_for("1.3e154,0", [1, 1], [16, 1], 5, 10.0) fails BadStart { seed: 16, .. }
  expect setup_for("1.3e154,0", [1, 1], [1], 5, 10.0).starts.size == 1
}

test "a seed's run goes just as it would with no other seed" (seeds: [i16; 3]) {
  together = xor_with(seeds.map(seed => Int(seed)))
  cell = Cell { warmup: each(0, 5), peak: each(0.7, 1.0) }
  for seed_id, start in together.starts {
    expect train_alone(together, cell, seed_id) == train_alone(xor_with([start.seed]), cell)
  }
}
