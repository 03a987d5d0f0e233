import random
import ./fixtures { isotropic, plan_of, point, survey_of, up_to, written }
import ./survey { Survey }
import ./variogram { Parameters }

fn prescribe(
  shortfall: F64,
  dose: F64,
  step: Int,
  max_rate: Int,
  min_rate: Int = 1,
) -> (Int, Bool) {
  given = Dosing { dose, step, min_rate, max_rate }.for_shortfall(shortfall, 0.0)
  (given.rate, given.is_capped)
}

test "a need counts as a multiple only within a billionth of itself" {
  multiple = each(25, 50, 99_000)
  expect prescribe(F64(multiple) * each(1.0 - 1e-15, 1.0, 1.0 + 0.99e-9), 1.0, 25, 100_000)
    == (multiple, false)
  expect prescribe(F64(multiple) * (1.0 + 1.01e-9), 1.0, 25, 100_000) == (multiple + 25, false)
}

test "a rate is capped only if the maximum lowers it, after rounding" {
  expect prescribe(each(90.0, 100.0, 100.00000001), 1.0, 25, 100) == (100, false)
  expect prescribe(100.1, 1.0, 25, 100) == (100, true)
  expect prescribe(105.0, 1.0, 25, 110) == (110, true)
  expect prescribe(1.0, 1.0, 25, 10) == (10, true)
}

test "a need too small for a float gets a step, and one too large for an Int is capped" {
  expect prescribe(0.0, 1e6, 25, 100) == (0, false)
  expect prescribe(1e-300, 1e-300, 25, 100) == (25, false)
  expect prescribe(1e15, 1e6, each(1, 7, 100_000), 100_000) == (100_000, true)
}

test "a rate below the minimum is raised to the first multiple of the step that reaches it" {
  expect prescribe(each(1e-300, 4.0, 24.0, 25.0), 1.0, 1, 150, min_rate: 25) == (25, false)
  expect prescribe(each(10.0, 20.0, 26.0), 1.0, 10, 150, min_rate: 25) == (30, false)
  expect prescribe(1.0, 1.0, 10, 150, min_rate: 30) == (30, false)
  expect prescribe(1.0, 1.0, 40, 150, min_rate: 25) == (40, false)
}

test "a minimum leaves a rate of zero alone, and any that reaches it" {
  expect prescribe(0.0, 1.0, 10, 150, min_rate: 25) == (0, false)
  expect prescribe(26.0, 1.0, 1, 150, min_rate: 25) == (26, false)
  expect prescribe(151.0, 1.0, 1, 150, min_rate: 25) == (150, true)
}

test "a raised rate is still cut to the maximum, and is then capped" {
  max_rate = each(25, 28, 30)
  expect prescribe(4.0, 1.0, 10, max_rate, min_rate: 25) == (max_rate, max_rate < 30)
  expect prescribe(4.0, 1.0, 99_999, 100_000, min_rate: 100_000) == (100_000, true)
}

test "rates match whole-number arithmetic, for shortfalls and doses in tenths" (seed: u32) {
  var rng = random.new(seed), wanted = 0
  (target, shortfall, dose) = (rng.between(300, 3000), rng.between(0, 300), 5 * rng.between(1, 20))
  (step, max_rate) = (rng.between(1, 12), rng.between(1, 200))
  while wanted * 100 < shortfall * dose { wanted += step }

  difference = F64(target) / 10.0 - F64(target - shortfall) / 10.0
  expect prescribe(difference, F64(dose) / 10.0, step, max_rate)
    == (min(wanted, max_rate), wanted > max_rate)
}

// Samples along a row, whose weights for the cell at x = 0 are exactly in proportion to `parts`.
data Row { parameters: Parameters, xs: List<Int>, parts: List<Int> }

type Weighting = equal | interpolated | on_a_sample

fn draw_row(edit rng: random.Rng, weighting: Weighting) -> Row {
  (west, east) = (rng.between(1, 6), rng.between(1, 6))
  match weighting {
    :equal => Row {
      parameters: Parameters { ..isotropic(:spherical), nugget: 10.0 },
      xs: List.filled_by(west + east, i => 2 * (i - west) + 1),
      parts: List.filled(west + east, 1),
    }
    :interpolated => Row {
      parameters: isotropic(:linear),
      xs: [-west, east, 20],
      parts: [east, west, 0],
    }
    :on_a_sample => Row {
      parameters: isotropic(:exponential),
      xs: [-west, 0, east],
      parts: [0, 1, 0],
    }
  }
}

test "a rate is what exact arithmetic gives from the readings, at any size" (seed: u32) {
  var rng = random.new(seed)
  for _ in 0..20 {
    Row { parameters, xs, parts } = draw_row(edit rng, Weighting.all[rng.below(3)])

    // The readings and the target are whole numbers of 10^exponent. A sample with no weight may
    // read far more than the rest, and so does one that's too far away to be used.
    (exponent, base) = (rng.between(-4, 6), rng.below(Int(10).pow(rng.between(1, 7))))
    digits = parts.map(part => if part == 0 { rng.below(10_000_000) } else { base + rng.below(4) })
    target = base + rng.between(4, 6)
    readings = List.filled_by(xs.size, i => (point(xs[i], 0), written(digits[i], exponent)))
    survey = survey_of(readings + [(point(999, 0), 1e15)])

    // This dose makes the need a whole number, which is often a multiple of the step.
    strength = rng.between(1, 8)
    dose = written(parts.sum() * strength, -exponent)
    need = strength * List.filled_by(xs.size, i => parts[i] * (target - digits[i])).sum()
    step = rng.choice([1, strength, need, rng.between(1, 50)]) else panic("there are four")
    exact = need.round_up(step)
    dosing = Dosing { dose, step, min_rate: 1, max_rate: exact }
    expect prescribe_at_origin(survey, parameters, written(target, exponent), dosing)
      == Prescription { rate: exact, is_capped: false }

    // A shortfall that's larger by more than rounding could explain is met in full.
    largest = written(digits.max() else panic("there are samples"), exponent)
    higher = written(target, exponent) + 2e-10 * largest + 2e-9 * F64(need) / dose
    expect prescribe_at_origin(survey, parameters, higher, Dosing { ..dosing, max_rate: 100_000 })
      == Prescription { rate: (need + 1).round_up(step), is_capped: false }
  }
}

fn prescribe_at_origin(
  survey: Survey,
  parameters: Parameters,
  target: F64,
  dosing: Dosing,
) -> Prescription? {
  plan = plan_of(survey, parameters, target: target, cell_size: 1, region: up_to(0, 0))
  dosing.for_cell(plan, plan.cells[0])
}
