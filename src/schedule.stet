// The cells of the grid, and the learning rate that each one trains with.

// A number of steps. Both 0 and 1 mean that the first step is already at the peak.
pub type Warmup = Int where it >= 0

pub type Peak = F64 where it > 0.0 and it.is_finite()

// Steps are counted from 1.
pub type Step = Int where it >= 1

pub data Cell { warmup: Warmup, peak: Peak }

// The rate climbs in a straight line from zero, and stays at the peak once the warmup is over.
pub fn Cell.rate_at(self, step: Step) -> F64 {
  claim 0.0 <= result <= @peak
  claim if step >= @warmup { result == @peak }

  // These two depend on rounding, so they leave out the extremes of what a float can hold.
  spec is_climbing = step < @warmup <= 1_000_000_000_000 and 1e-30 <= @peak <= 1e30
  claim if is_climbing { result < @peak }
  claim if is_climbing {
    (result * F64(@warmup) - @peak * F64(step)).abs() <= 1e-14 * @peak * F64(step)
  }

  if step >= @warmup { return @peak }
  @peak * (F64(step) / F64(@warmup))
}
