// Trains one cell's model, a step at a time, and says whether it has diverged.
import ./dataset { Dataset }
import ./network { Measurement, Network }
import ./schedule { Cell, Step }

// How many times its starting value the loss may reach.
pub type Growth = F64 where it >= 1.0 and it.is_finite(), "must be at least 1"

// What all runs share. They start from the same weights, so only their rates differ.
pub type Setup {
  examples: Dataset,
  network: Network,
  start: Measurement,
  pub readonly steps: Step,
  pub readonly max_growth: Growth,
}
  // The starting loss is that of the starting weights.
  claim identical(@start, @network.measure(@examples))
  claim @start.loss.is_finite()

// Returns none if the loss isn't finite to begin with, since no rate would be to blame for that.
pub fn Setup.of(
  take examples: Dataset,
  take network: Network,
  steps: Step,
  max_growth: Growth,
) -> Setup? {
  claim (result is not none) == network.measure(examples).loss.is_finite()
  claim if result is some(setup) {
    identical(setup.examples, examples)
      and identical(setup.network, network)
      and setup.steps == steps
      and setup.max_growth == max_growth
  }

  start = network.measure(examples)
  if not start.loss.is_finite() { return none }
  Setup { examples, network, start, steps, max_growth }
}

pub data Divergence { step: Step, loss: F64 }
pub type Outcome = finished | diverged(Divergence)

pub type Run {
  setup: read Setup,
  pub readonly cell: Cell,
  network: Network,
  measurement: Measurement,
  steps_taken: Int = 0,
  outcome: Outcome? = none,
}
  claim identical(@measurement, @network.measure(@setup.examples))
  claim if @outcome is none { 0 <= @steps_taken < @setup.steps }
  claim if @outcome is some(:finished) { @steps_taken == @setup.steps }

  // A run that has ended stays as it is, so a divergence can't be followed by a finish.
  claim every method {
    if (old self).outcome is not none { identical(self, old self) }
  }

pub fn Run.new(setup: Setup, cell: Cell) -> Run {
  claim result.cell == cell and result.steps_taken == 0 and result.outcome is none
  claim identical(result.setup, setup) and identical(result.network, setup.network)

  Run { setup, cell, network: setup.network, measurement: setup.start }
}

// The loss is judged after the weights move, so the last step of the budget can diverge too.
// Returns the outcome if this step ends the run.
pub fn Run.step(edit self) -> Outcome? {
  require @outcome is none

  claim identical(result, @outcome)
  claim @steps_taken == old @steps_taken + 1 and @cell == old @cell
  claim Network.descend.calls.size == 1
  claim before Network.descend(_, _, rate) { rate == (old @cell).rate_at(old @steps_taken + 1) }
  claim before Network.descend(weights, slopes, _) {
    identical(weights, old @network) and identical(slopes, weights.measure((old @setup).examples))
  }

  claim every Network.descend(moved, _, _) returned _ { identical(@network, moved) }
  claim identical(@setup, old @setup)
  claim if @outcome is some(:diverged(divergence)) {
    divergence.step == @steps_taken and identical(divergence.loss, @measurement.loss)
  }

  claim before Network.measure(_, _) { Network.descend called }
  claim last Network.measure returned latest and identical(latest.loss, @measurement.loss)
  claim (@outcome is some(:diverged(_)))
    == (not @measurement.loss.is_finite()
      or @measurement.loss > @setup.max_growth * @setup.start.loss)

  step = @steps_taken + 1
  @network.descend(@measurement, @cell.rate_at(step))
  @measurement = @network.measure(@setup.examples)
  @steps_taken = step

  loss = @measurement.loss
  if not loss.is_finite() or loss > @setup.max_growth * @setup.start.loss {
    @outcome = :diverged(Divergence { step, loss })
  } else if step == @setup.steps {
    @outcome = :finished
  }

  @outcome
}
