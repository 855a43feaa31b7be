// Trains one seed's model in one cell, a step at a time, and says whether it has diverged.
import ./dataset { Dataset }
import ./network { Measurement, Network, Shape }
import ./schedule { Cell, Rate, Step }
import ./seeds { SeedCount, SeedId, Seeds, names_seeds }

// How many times its starting value the loss may reach.
pub type Growth = F64 where it >= 1.0 and it.is_finite(), "must be at least 1"

// Where all of one seed's runs start from, so that only their rates differ.
pub type Start { pub readonly seed: Int, network: Network, measurement: Measurement }

// What all runs share. `starts` has an item for each seed, from the lowest up.
pub type Setup {
  examples: Dataset,
  pub readonly starts: List<Start>,
  pub readonly steps: Step,
  pub readonly max_growth: Growth,
  pub readonly final_rate: Rate?,
}
  claim @starts.size >= 1

  // Each seed's starting loss is that of its own starting weights.
  claim every start in @starts {
    start.network.shape.example_width() == @examples.width
      and identical(start.measurement, start.network.measure(@examples))
      and start.measurement.loss.is_finite()
  }

// This seed's loss isn't finite to begin with, and no rate would be to blame for that.
pub data BadStart { seed: Int, seed_count: SeedCount }

BadStart is Shown {
  fn text(self) -> LogLine {
    loss: LogLine = if names_seeds(@seed_count) { "the loss for seed {@seed}" } else { "the loss" }
    "{loss} isn't finite even before training, so scale the dataset down"
  }
}

pub fn Setup.new(
  take examples: Dataset,
  shape: Shape,
  seeds: Seeds,
  steps: Step,
  max_growth: Growth,
  final_rate: Rate?,
) -> Setup {
  claim succeeds
    == every seed in seeds.numbers { Network(shape, seed).measure(examples).loss.is_finite() }

  // A refusal names the lowest seed that's at fault.
  claim if fails BadStart { seed: named, .. } {
    seeds.numbers.has(named)
      and not Network(shape, named).measure(examples).loss.is_finite()
      and every seed in seeds.numbers {
        if seed < named { Network(shape, seed).measure(examples).loss.is_finite() }
      }
  }

  claim if succeeds {
    identical(result.examples, examples)
      and result.steps == steps
      and result.max_growth == max_growth
      and identical(result.final_rate, final_rate)
      and result.starts.size == seeds.numbers.size
      and every at, start in result.starts {
        start.seed == seeds.numbers[at] and identical(start.network, Network(shape, start.seed))
      }
  }

  var starts = List<Start>()
  for seed in seeds.numbers {
    network = Network(shape, seed)
    measurement = network.measure(examples)
    if not measurement.loss.is_finite() { fail BadStart { seed, seed_count: seeds.numbers.size } }
    starts.push(Start { seed, network, measurement })
  }

  Setup { examples, starts, steps, max_growth, final_rate }
}

pub data Divergence { seed: Int, step: Step, loss: F64 }
pub type Outcome = finished | diverged(Divergence)

pub type Run {
  setup: read Setup,
  pub readonly start: read Start,
  pub readonly cell: Cell,
  network: Network,
  measurement: Measurement,
  steps_taken: Int = 0,
  outcome: Outcome? = none,
}
  claim identical(@measurement, @network.measure(@setup.examples))
  claim if @outcome is none { 0 <= @steps_taken < @setup.steps }
  claim if @outcome is some(:finished) { @steps_taken == @setup.steps }

  // A run that has ended stays as it is, so a divergence can't be followed by a finish.
  claim every method {
    if (old self).outcome is not none { identical(self, old self) }
  }

pub fn Run.new(setup: Setup, cell: Cell, seed_id: SeedId) -> Run {
  require seed_id < setup.starts.size

  claim result.cell == cell and result.steps_taken == 0 and result.outcome is none
  claim identical(result.setup, setup) and identical(result.start, setup.starts[seed_id])
  claim identical(result.network, setup.starts[seed_id].network)

  start = setup.starts[seed_id]
  Run { setup, start, cell, network: start.network, measurement: start.measurement }
}

// The loss is judged after the weights move, so the last step of the budget can diverge too.
// Returns the outcome if this step ends the run.
pub fn Run.step(edit self) -> Outcome? {
  require @outcome is none

  claim identical(result, @outcome)
  claim @steps_taken == old @steps_taken + 1 and @cell == old @cell
  claim Network.descend.calls.size == 1
  claim before Network.descend(_, _, rate) {
    rate == (old @cell).rate_at(old @steps_taken + 1, (old @setup).steps, (old @setup).final_rate)
  }

  claim before Network.descend(weights, slopes, _) {
    identical(weights, old @network) and identical(slopes, weights.measure((old @setup).examples))
  }

  claim every Network.descend(moved, _, _) returned _ { identical(@network, moved) }
  claim identical(@setup, old @setup) and identical(@start, old @start)
  claim if @outcome is some(:diverged(divergence)) {
    divergence.seed == @start.seed
      and divergence.step == @steps_taken
      and identical(divergence.loss, @measurement.loss)
  }

  claim before Network.measure(_, _) { Network.descend called }
  claim last Network.measure returned latest and identical(latest.loss, @measurement.loss)
  claim (@outcome is some(:diverged(_)))
    == (not @measurement.loss.is_finite()
      or @measurement.loss > @setup.max_growth * @start.measurement.loss)

  step = @steps_taken + 1
  @network.descend(@measurement, @cell.rate_at(step, @setup.steps, @setup.final_rate))
  @measurement = @network.measure(@setup.examples)
  @steps_taken = step

  loss = @measurement.loss
  if not loss.is_finite() or loss > @setup.max_growth * @start.measurement.loss {
    @outcome = :diverged(Divergence { seed: @start.seed, step, loss })
  } else if step == @setup.steps {
    @outcome = :finished
  }

  @outcome
}
