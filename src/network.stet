// A fully connected network, with tanh in its hidden layers and a linear output. Its loss is the
// mean squared error over every target of every example.
import math
import random
import ./dataset { Dataset, Width }
import ./tiny

// The width of each layer, from the inputs to the outputs.
pub type Shape { pub readonly widths: List<Width> } where widths.size >= 2

// Returns none if there are too few layers, or more weights than a list can hold.
pub fn Shape.of(widths: [Width]) -> Shape? {
  if widths.size < 2 { return none }
  for at in 1..widths.size { _ = try Size.of(try widths[at - 1].checked_mul(widths[at])) }
  Shape { widths }
}

// The columns that an example needs: one for each input and one for each output.
pub fn Shape.example_width(self) -> Width { @widths[0] + @widths[@widths.size - 1] }

// `weights` has a row for each of the layer's units, with a number for each input.
type Layer { input_count: Width, weights: List<F64>, biases: List<F64> }

pub type Network { pub readonly shape: Shape, layers: List<Layer> }

// A network's loss, and the loss's slope along each weight and bias.
pub type Measurement { pub readonly loss: F64, gradient: List<Layer> }

pub fn Network.new(shape: Shape, seed: Int) -> Network {
  var rng = random.new(seed), layers = List<Layer>()
  for at in 1..shape.widths.size {
    var layer = Layer.zeros(shape.widths[at - 1], shape.widths[at])
    for edit weight in layer.weights { weight = rng.normal() / F64(layer.input_count).sqrt() }
    layers.push(layer)
  }

  Network { shape, layers }
}

pub fn Network.measure(self, examples: Dataset) -> Measurement {
  require examples.width == @shape.example_width()

  var gradient = @layers.map(layer => Layer.zeros(layer.input_count, layer.biases.size))

  // For one example, these hold each unit's value, and the loss's slope along its weighted sum.
  var values = @shape.widths.map(width => List.filled(width, 0.0))
  var slopes = @shape.widths.map(width => List.filled(width, 0.0))

  input_count = @shape.widths[0]
  output = @layers.size
  target_count = F64(examples.example_count() * @shape.widths[output])
  var loss = 0.0
  for example in examples.numbers.chunks(examples.width) {
    values[0].copy_from(example[..input_count])
    for at, layer in @layers {
      layer.forward(values[at], edit values[at + 1], is_hidden: at + 1 < output)
    }

    for unit, target in example[input_count..] {
      error = values[output][unit] - target
      loss += error * error / target_count
      slopes[output][unit] = 2.0 * error / target_count
    }

    for at, layer in reverse @layers {
      gradient[at].add_slopes(values[at], slopes[at + 1])
      if at > 0 { layer.backward(values[at], slopes[at + 1], edit slopes[at]) }
    }
  }

  Measurement { loss, gradient }
}

// Takes one step of gradient descent.
pub fn Network.descend(edit self, measurement: Measurement, rate: F64) {
  require measurement.gradient.size == @layers.size

  // Every weight and bias moves down its own slope, by the rate, and becomes 0 if that leaves it
  // tiny.
  claim @layers.size == (old @layers).size
  claim every at, slopes in measurement.gradient {
    has_moved(@layers[at].weights, (old @layers)[at].weights, slopes.weights, rate)
      and has_moved(@layers[at].biases, (old @layers)[at].biases, slopes.biases, rate)
  }

  for at, slopes in measurement.gradient {
    move_down(edit @layers[at].weights, slopes.weights, rate)
    move_down(edit @layers[at].biases, slopes.biases, rate)
  }
}

fn move_down(edit weights: [F64], slopes: [F64], rate: F64) {
  require weights.size == slopes.size

  claim has_moved(weights, old weights, slopes, rate)

  for at, slope in slopes { weights[at] = tiny.flush(weights[at] - rate * slope) }
}

spec fn has_moved(ends: [F64], starts: [F64], slopes: [F64], rate: F64) -> Bool {
  ends.size == starts.size == slopes.size and every at, end in ends {
    moved = starts[at] - rate * slopes[at]
    identical(end, if moved.abs() < 1e-200 { 0.0 } else { moved })
  }
}

fn Layer.zeros(input_count: Width, unit_count: Int) -> Layer {
  weights = List.filled(input_count * unit_count, 0.0)
  Layer { input_count, weights, biases: List.filled(unit_count, 0.0) }
}

fn Layer.forward(self, inputs: [F64], edit outputs: [F64], is_hidden: Bool) {
  for unit, bias in @biases {
    sum = bias + math.dot(@weights.chunk(unit, @input_count), inputs)
    outputs[unit] = if is_hidden { sum.tanh() } else { sum }
  }
}

// Carries this layer's slopes back to the hidden layer that gave it `inputs`.
fn Layer.backward(self, inputs: [F64], slopes: [F64], edit input_slopes: [F64]) {
  input_slopes.fill(0.0)
  for unit, slope in slopes {
    add_scaled(edit input_slopes, @weights.chunk(unit, @input_count), slope)
  }

  for at, input in inputs { input_slopes[at] *= 1.0 - input * input }  // This is tanh's slope.
}

// Adds one example's share to this layer of a gradient.
fn Layer.add_slopes(edit self, inputs: [F64], slopes: [F64]) {
  for unit, slope in slopes {
    add_scaled(edit @weights.chunk(unit, @input_count), inputs, slope)
    @biases[unit] += slope
  }
}

fn add_scaled(edit totals: [F64], terms: [F64], scale: F64) {
  require totals.size == terms.size

  for at, term in terms { totals[at] += scale * term }
}
