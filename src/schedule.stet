// The cells of the grid, and the learning rate that each one trains with.

// A number of steps. Both 0 and 1 mean that the first step is already at the peak.
pub type Warmup = Int where it >= 0

pub type Peak = F64 where it > 0.0 and it.is_finite()

pub type Rate = F64 where it >= 0.0 and it.is_finite()

// Steps are counted from 1.
pub type Step = Int where it >= 1

pub data Cell { warmup: Warmup, peak: Peak }

// The warmup's last step.
fn peak_step(warmup: Warmup) -> Step { max(warmup, 1) }

// Whether a run would pass its peak on the way to the final rate. It can't if its warmup leaves no
// steps for that.
pub fn Cell.would_pass_peak(self, steps: Step, final_rate: Rate?) -> Bool {
  claim result == (final_rate is some(rate) and rate > @peak and steps > @warmup and steps > 1)

  final_rate is some(rate) and rate > @peak and peak_step(@warmup) < steps
}

// The rate climbs in a straight line from zero to the peak. Then it stays there, or follows another
// straight line to the final rate, if there is one.
pub fn Cell.rate_at(self, step: Step, steps: Step, final_rate: Rate?) -> F64 {
  require step <= steps, not @would_pass_peak(steps, final_rate)

  claim 0.0 <= result <= @peak
  claim if step == max(@warmup, 1) { result == @peak }
  claim if step >= @warmup and final_rate is none { result == @peak }
  claim if step == steps > max(@warmup, 1) and final_rate is some(rate) { result == rate }

  // The rest depend on rounding, so they leave out the extremes of what a float can hold.
  spec is_climbing = step < @warmup <= 1_000_000_000_000 and 1e-30 <= @peak <= 1e30
  claim if is_climbing { result < @peak }
  claim if is_climbing {
    (result * F64(@warmup) - @peak * F64(step)).abs() <= 1e-14 * @peak * F64(step)
  }

  // Each step of the line takes an equal share of the way from the peak to the final rate.
  spec line_step = step - max(@warmup, 1)
  spec line_steps = steps - max(@warmup, 1)
  spec is_falling = line_step > 0 and steps <= 1_000_000_000_000 and 1e-30 <= @peak <= 1e30
  claim if is_falling and final_rate is some(rate) {
    ((@peak - result) * F64(line_steps) - (@peak - rate) * F64(line_step)).abs()
      <= 1e-14 * @peak * F64(line_steps)
  }

  if step < @warmup { return @peak * (F64(step) / F64(@warmup)) }
  last_rate = final_rate else return @peak

  // Each end of the line is given exactly, since the formula's rounding could miss the last.
  top = peak_step(@warmup)
  if step == top { return @peak }
  if step == steps { return last_rate }
  share = F64(step - top) / F64(steps - top)
  drop = @peak - last_rate
  prove 0.0 <= share <= 1.0
  prove 0.0 <= drop <= @peak
  prove 0.0 <= drop * share <= drop
  @peak - drop * share
}
