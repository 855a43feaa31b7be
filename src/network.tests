import ./samples { shape_of }

type SmallWidth = Int where 1 <= it <= 4
type SmallWidths = List<SmallWidth> where 2 <= it.size <= 4

fn random_examples(width: Width, seed: Int) -> Dataset {
  var rng = random.new(seed), text = ""
  for _ in 0..3 {
    text.add(List.filled_by(width, _ => "{rng.normal()}").join(",") + "\n")
  }

  dataset.parse(text, width)
}

// The loss, worked out in the plainest way.
fn plain_loss(network: Network, examples: Dataset) -> F64 {
  var squares = List<F64>()
  for example in examples.numbers.chunks(examples.width) {
    input_count = network.shape.widths[0]
    var values = copy example[..input_count]
    for depth, layer in network.layers {
      var sums = copy layer.biases
      for at, weight in layer.weights {
        sums[at / values.size] += weight * values[at % values.size]
      }

      values = if depth == network.layers.size - 1 { sums } else { sums.map(sum => sum.tanh()) }
    }

    for at, value in values { squares.push((value - example[input_count + at]).powi(2)) }
  }

  math.sum(squares) / F64(squares.size)
}

// Estimates a slope from the loss on each side of the number that `nudge` moves.
fn plain_slope(network: Network, examples: Dataset, nudge: fn(edit Network, F64)) -> F64 {
  var above = copy network, below = copy network
  nudge(edit above, 1e-6)
  nudge(edit below, -1e-6)
  (plain_loss(above, examples) - plain_loss(below, examples)) / 2e-6
}

test "the loss and its gradient match a plain version" (widths: SmallWidths, seed: u16) {
  shape = shape_of(widths.map(width => width))
  examples = random_examples(shape.example_width(), Int(seed) + 1)
  var network = Network.new(shape, seed)
  network.descend(network.measure(examples), 0.1)  // The biases start at zero, so move them.

  measurement = network.measure(examples)
  expect measurement.loss.is_near(plain_loss(network, examples), 1e-12)
  for depth, slopes in measurement.gradient {
    for at, slope in slopes.weights {
      plain = plain_slope(network, examples, (edit n, by) => n.layers[depth].weights[at] += by)
      expect slope.is_near(plain, 1e-6)
    }

    for at, slope in slopes.biases {
      plain = plain_slope(network, examples, (edit n, by) => n.layers[depth].biases[at] += by)
      expect slope.is_near(plain, 1e-6)
    }
  }
}

test "a hidden layer learns exclusive or" {
  examples = dataset.parse("0,0,0\n0,1,1\n1,0,1\n1,1,0\n", 3)
  var network = Network.new(shape_of([2, 4, 1]), 1)
  for _ in 0..1000 { network.descend(network.measure(examples), 0.2) }
  expect network.measure(examples).loss < 1e-6
}

test "the seed decides the starting weights" {
  shape = shape_of([2, 3, 1])
  expect Network.new(shape, 7) == Network.new(shape, 7)
  expect Network.new(shape, 7) != Network.new(shape, 8)
}

test "a shape needs inputs, outputs and weights that can be counted" {
  expect Shape.of([3]) is none
  expect Shape.of([1, Int.max_value()]) is none
  expect Shape.of([2, 1 << 40, 1 << 40, 1]) is none
  expect Shape.of([3, 9, 2])?.example_width() == 5
}

// What a dataset's column may hold. A faint one is from 1e-290 down to the smallest float.
type Column = ordinary | zeros | faint(u8)

fn Column.written(self, row: Int, place: Int) -> Text {
  number = F64((row + 1) * (place + 1)).sin().to_fixed(2)
  match self {
    :ordinary => number
    :zeros => "0"
    :faint(n) => "{number}e-{290 + Int(n) % 34}"
  }
}

fn has_subnormal(numbers: [F64]) -> Bool {
  numbers.any(number => 0.0 < number.abs() < F64.smallest_normal())
}

// Processors can take a hundred times as long to multiply a subnormal number. Training may pass
// through them, but mustn't stay there.
test "few steps work on subnormal numbers" (drawn: [Column; 3], seed: u8) {
  columns = [Column.ordinary, drawn[0], drawn[1], drawn[2]]
  rows = List.filled_by(4, row => List.filled_by(4, at => columns[at].written(row, at)).join(","))
  examples = dataset.parse(rows.join("\n"), 4)
  widths: List<Width> = each([2, 2], [2, 1, 2])

  var network = Network.new(shape_of(widths), seed), slow_steps = 0
  for _ in 0..2000 {
    measurement = network.measure(examples)
    network.descend(measurement, 0.8)
    layers = network.layers + measurement.gradient
    slow_steps += Int(
      has_subnormal(examples.numbers)
        or layers.any(layer => has_subnormal(layer.weights) or has_subnormal(layer.biases))
    )
  }

  expect slow_steps <= 200
}
