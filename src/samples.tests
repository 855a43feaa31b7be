import ./dataset
import ./network { Shape }
import ./schedule { Cell, Rate, Step }
import ./seeds { SeedId, Seeds }
import ./training { Growth, Outcome, Run, Setup }

pub fn shape_of(widths: [dataset.Width]) -> Shape { Shape.of(widths) else panic("that's a shape") }

pub fn setup_for(
  csv: Str,
  widths: [dataset.Width],
  numbers: [Int],
  steps: Step,
  max_growth: Growth,
  final_rate: Rate? = none,
) -> Setup {
  shape = shape_of(widths)
  examples = dataset.parse(csv, shape.example_width())
  seeds = Seeds.of(numbers) else panic("there's a seed")
  Setup(examples, shape, seeds, steps, max_growth, final_rate)
}

// With an input of 0, only the bias learns, whatever the seed. The loss starts at 1, and a step
// multiplies it by (1 - 2 * rate)^2, so it grows at any rate above 1.
pub fn parabola(
  steps: Step,
  max_growth: Growth = 10.0,
  final_rate: Rate? = none,
  seeds: [Int] = [0],
) -> Setup {
  setup_for("0,1", [1, 1], seeds, steps, max_growth, final_rate) catch _ { panic("the loss is 1") }
}

pub const exclusive_or = "a,b,a xor b\n0,0,0\n0,1,1\n1,0,1\n1,1,0\n"

// Here the seed matters. With a warmup of 5 and a peak of 1, seed 2 finishes and seed 4 diverges.
pub fn xor_with(seeds: [Int]) -> Setup {
  setup_for(exclusive_or, [2, 2, 1], seeds, 10, 10.0) catch _ { panic("the loss is finite") }
}

pub fn train_alone(setup: Setup, cell: Cell, seed_id: SeedId = 0) -> Outcome {
  var run = Run(setup, cell, seed_id)
  loop {
    if run.step() is some(outcome) { return outcome }
  }
}

// What a dataset's cell may hold.
pub type Spelling = number(i32) | too_large(u8) | not_finite(u8) | blank | name(u8)

pub fn Spelling.written(self) -> Text {
  not_finite = ["nan", "NaN", "-nan", "inf", "-inf", "+Inf", "Infinity", "-INFINITY"]
  names = ["x", "e", "e5", "info", "nano", "2nd", "loss 1", "µ"]
  match self {
    :number(n) => "{F64(n) / 8.0}"
    :too_large(n) => "{Int(n) * 2 - 255}e{309 + Int(n)}"
    :not_finite(n) => not_finite[Int(n) % 8]
    :blank => ""
    :name(n) => names[Int(n) % 8]
  }
}
