// Turns a cell's shortfall into a rate of product, in kilograms per hectare.
import ./plan { Cell, Plan }

pub type Dose = F64 where 0.0 < it <= 1e6, "has to be above 0, and at most 1000000"
pub type RateSetting = Int where 1 <= it <= 100_000, "has to be from 1 to 100000"
pub type Rate = Int where 0 <= it <= 100_000

// A minimum of 1 raises no rate.
pub data Dosing { dose: Dose, step: RateSetting, min_rate: RateSetting, max_rate: RateSetting }
  where min_rate <= max_rate

// It's capped if the maximum really lowered it.
pub data Prescription { rate: Rate, is_capped: Bool }

// A need that's over a multiple of the step by less than this share of itself isn't rounded up.
// That comes on top of what rounding the estimate may have added.
const need_tolerance = 1e-9

pub fn Dosing.for_cell(self, plan: Plan, cell: Cell) -> Prescription? {
  claim (result is none) == (cell is not :estimated(_))

  // A cell gets product just when it's short, and never above the maximum.
  claim if cell is :estimated(prediction) and result is some(given) {
    (given.rate > 0) == (prediction.estimate < plan.target) and given.rate <= @max_rate
  }

  // No rate is too small to spread.
  claim if result is some(given) { given.rate == 0 or given.rate >= @min_rate }

  :estimated(prediction) = cell else return none
  @for_shortfall(plan.shortfall(prediction), prediction.rounding_error())
}

// Rounding may have made the shortfall too large, by less than `rounding_error`.
fn Dosing.for_shortfall(self, shortfall: F64, rounding_error: F64) -> Prescription {
  claim (result.rate > 0) == (shortfall > 0.0) and result.rate <= @max_rate
  claim if result.is_capped { result.rate == @max_rate } else { result.rate % @step == 0 }

  // A rate that meets the minimum stays as it is. Any other is raised to meet it, by no step more
  // than that takes, and is only capped if no multiple of the step is within both limits.
  claim if shortfall > 0.0 {
    unraised = @steps_to_meet(shortfall, rounding_error) * @step
    if unraised >= @min_rate {
      result.rate == min(unraised, @max_rate) and result.is_capped == (unraised > @max_rate)
    } else {
      @min_rate <= result.rate < @min_rate + @step
        and result.is_capped == (@max_rate - @max_rate % @step < @min_rate)
    }
  }

  needed = if shortfall > 0.0 { @steps_to_meet(shortfall, rounding_error) * @step } else { 0 }
  wanted = if 0 < needed < @min_rate { @min_rate.round_up(@step) } else { needed }

  // The cut comes last, since the step can take a raised rate over the maximum too.
  Prescription { rate: min(wanted, @max_rate), is_capped: wanted > @max_rate }
}

fn Dosing.steps_to_meet(self, shortfall: F64, rounding_error: F64) -> Int {
  need = shortfall * @dose
  allowance = need_tolerance * need + rounding_error * @dose

  // Going by the nearest multiple keeps any allowance from taking off more than half a step.
  nearest = (need / F64(@step)).round()
  steps = if need - nearest * F64(@step) < allowance { nearest } else { nearest + 1.0 }

  // The count may be too large for an Int, but all that are over the maximum are cut alike.
  steps.to_int_clamped(1, @max_rate + 1)
}
