import ./dataset
import ./network { Network, Shape }
import ./schedule { Cell, Step }
import ./training { Growth, Outcome, Run, Setup }

pub fn setup_for(
  csv: Str,
  widths: [dataset.Width],
  seed: Int,
  steps: Step,
  max_growth: Growth,
) -> Setup? {
  shape = Shape.of(widths) else panic("that's a shape")
  examples = dataset.parse(csv, shape.example_width())
  Setup.of(examples, Network.new(shape, seed), steps, max_growth)
}

// With an input of 0, only the bias learns, whatever the seed. The loss starts at 1, and a step
// multiplies it by (1 - 2 * rate)^2, so it grows at any rate above 1.
pub fn parabola(steps: Step, max_growth: Growth = 10.0) -> Setup {
  setup_for("0,1", [1, 1], 0, steps, max_growth) else panic("the loss is 1")
}

pub fn train_alone(setup: Setup, cell: Cell) -> Outcome {
  var run = Run(setup, cell)
  loop {
    if run.step() is some(outcome) { return outcome }
  }
}
