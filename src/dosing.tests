import random

fn prescribe(
  shortfall: F64,
  dose: F64,
  step: Int,
  max_rate: Int,
  min_rate: Int = 1,
) -> (Int, Bool) {
  given = Dosing { dose, step, min_rate, max_rate }.for_shortfall(shortfall)
  (given.rate, given.is_capped)
}

test "a need counts as a multiple only within a billionth of itself" {
  multiple = each(25, 50, 99_000)
  expect prescribe(F64(multiple) * each(1.0 - 1e-15, 1.0, 1.0 + 0.99e-9), 1.0, 25, 100_000)
    == (multiple, false)
  expect prescribe(F64(multiple) * (1.0 + 1.01e-9), 1.0, 25, 100_000) == (multiple + 25, false)
}

test "a rate is capped only if the maximum lowers it, after rounding" {
  expect prescribe(each(90.0, 100.0, 100.00000001), 1.0, 25, 100) == (100, false)
  expect prescribe(100.1, 1.0, 25, 100) == (100, true)
  expect prescribe(105.0, 1.0, 25, 110) == (110, true)
  expect prescribe(1.0, 1.0, 25, 10) == (10, true)
}

test "a need too small for a float gets a step, and one too large for an Int is capped" {
  expect prescribe(0.0, 1e6, 25, 100) == (0, false)
  expect prescribe(1e-300, 1e-300, 25, 100) == (25, false)
  expect prescribe(1e15, 1e6, each(1, 7, 100_000), 100_000) == (100_000, true)
}

test "a rate below the minimum is raised to the first multiple of the step that reaches it" {
  expect prescribe(each(1e-300, 4.0, 24.0, 25.0), 1.0, 1, 150, min_rate: 25) == (25, false)
  expect prescribe(each(10.0, 20.0, 26.0), 1.0, 10, 150, min_rate: 25) == (30, false)
  expect prescribe(1.0, 1.0, 10, 150, min_rate: 30) == (30, false)
  expect prescribe(1.0, 1.0, 40, 150, min_rate: 25) == (40, false)
}

test "a minimum leaves a rate of zero alone, and any that reaches it" {
  expect prescribe(0.0, 1.0, 10, 150, min_rate: 25) == (0, false)
  expect prescribe(26.0, 1.0, 1, 150, min_rate: 25) == (26, false)
  expect prescribe(151.0, 1.0, 1, 150, min_rate: 25) == (150, true)
}

test "a raised rate is still cut to the maximum, and is then capped" {
  max_rate = each(25, 28, 30)
  expect prescribe(4.0, 1.0, 10, max_rate, min_rate: 25) == (max_rate, max_rate < 30)
  expect prescribe(4.0, 1.0, 99_999, 100_000, min_rate: 100_000) == (100_000, true)
}

test "rates match whole-number arithmetic, for shortfalls and doses in tenths" (seed: u32) {
  var rng = random.new(seed), wanted = 0
  (target, shortfall, dose) = (rng.between(300, 3000), rng.between(0, 300), 5 * rng.between(1, 20))
  (step, max_rate) = (rng.between(1, 12), rng.between(1, 200))
  while wanted * 100 < shortfall * dose { wanted += step }

  difference = F64(target) / 10.0 - F64(target - shortfall) / 10.0
  expect prescribe(difference, F64(dose) / 10.0, step, max_rate)
    == (min(wanted, max_rate), wanted > max_rate)
}
