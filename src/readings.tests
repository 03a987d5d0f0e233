import ./fixtures { point, survey_of }

fn readings_of(amounts: [F64]) -> Readings {
  Readings(survey_of(List.filled_by(amounts.size, i => (point(i, 0), amounts[i]))).samples)
}

test "an estimate is wild once it's a quarter of the spread beyond either end, in any unit" {
  unit = each(1e-300, 1e-9, 1.0, 1e12)
  readings = readings_of([190.0 * unit, 200.0 * unit, 180.0 * unit, 185.0 * unit])
  for estimate in [-190.0, 0.0, 174.9999, 205.0001] { expect readings.is_wild(estimate * unit) }
  for estimate in [175.0001, 190.0, 204.9999] { expect not readings.is_wild(estimate * unit) }
}

test "readings that are all equal make no estimate wild" {
  expect not readings_of([7.0, 7.0]).is_wild(each(6.0, 7.0, 8.0))
}
