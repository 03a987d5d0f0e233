import random
import ./fixtures { isotropic, lattice, point, survey_of, written }
import ./geometry { Length }
import ./model { Model }
import ./neighbors { Search, find }
import ./variogram { Parameters }

fn all_neighbors(model: Model, cell: Point) -> List<Neighbor> {
  find(model, Search { radius: 1_000_000, fewest: 1, most: 1000 }, cell)
}

fn predict_from_all(model: Model, cell: Point) -> Prediction {
  predict(model.variogram, all_neighbors(model, cell), cell)
}

// The definition of the expected squared error, for any weights that sum to one.
fn squared_error(variogram: Variogram, near: [Neighbor], cell: Point, weights: [F64]) -> F64 {
  var error = 1.0
  for i, a in near {
    error -= 2.0 * weights[i] * variogram.correlation(a.at, cell)
    for j, b in near {
      error += weights[i] * weights[j] * variogram.correlation(a.at, b.at)
    }
  }

  error * variogram.parameters.sill
}

fn random_model(edit rng: random.Rng, shape: Shape) -> Model {
  places = rng.sample(List.filled_by(400, n => n), rng.below(20) + 1)
  survey = survey_of(places.map(n => (point(n % 20 * 9, n / 20 * 9), 50.0 * rng.float())))
  parameters = Parameters {
    ..isotropic(shape),
    nugget: if shape == :gaussian or rng.chance(0.5) { 0.1 + 9.0 * rng.float() } else { 0.0 },
    minor_range: Length(20 + rng.below(81)),
    azimuth: 360.0 * rng.float(),
  }

  Model(survey, Variogram(parameters))
}

test "the weights sum to one, and no others do better" (seed: u32) {
  var rng = random.new(seed)
  model = random_model(edit rng, each(Shape.spherical, :exponential, :gaussian))
  cell = point(rng.below(180), rng.below(180))
  near = all_neighbors(model, cell)
  weights = solve(model.variogram, near, cell).weights
  expect math.sum(weights).is_near(1.0, 1e-12)

  prediction = predict(model.variogram, near, cell)
  expect prediction.estimate.is_near(math.dot(weights, near.map(other => other.reading)), 1e-9)
  expect prediction.variance.is_near(squared_error(model.variogram, near, cell, weights), 1e-9)

  // The error is convex, so it's least if moving weight between two samples never helps.
  for i in 1..near.size {
    for step in [-1e-4, 1e-4] {
      var moved = copy weights
      moved[0] -= step
      moved[i] += step
      expect squared_error(model.variogram, near, cell, moved) > prediction.variance
    }
  }
}

test "matches a case worked by hand" {
  // On a line, the linear shape interpolates, with a variance of 2 * slope * 10 * 30 / 40.
  model =
    Model(survey_of([(point(0, 0), 8.0), (point(40, 0), 16.0)]), Variogram(isotropic(:linear)))
  prediction = predict_from_all(model, point(10, 0))
  expect prediction.estimate.is_near(10.0, 1e-12) and prediction.variance.is_near(1.5, 1e-12)
}

test "a pure nugget gives the plain mean, and a sample's own location gives its reading" {
  survey =
    survey_of([(point(0, 0), 1.0), (point(9, 0), 2.0), (point(0, 50), 6.0), (point(3, 3), 7.0)])
  model = Model(survey, Variogram(Parameters { ..isotropic(:spherical), nugget: 10.0 }))
  between = predict_from_all(model, point(1, 1))
  expect between.estimate.is_near(4.0, 1e-12) and between.variance.is_near(12.5, 1e-12)
  expect predict_from_all(model, point(9, 0))
    == Prediction { estimate: 2.0, variance: 0.0, places: 10 }
}

test "equal readings give exactly that reading" {
  reading = each(25.1, 0.0, 1.0 / 3.0)
  survey = survey_of(lattice(4, 13).samples.map(sample => (sample.at, reading)))
  model = Model(survey, Variogram(isotropic(:exponential)))
  expect predict_from_all(model, point(each(0..39), 5)).estimate == reading
}

test "rounding right beside a sample isn't taken for a bad model" {
  model = Model(lattice(4, 20), Variogram(isotropic(:gaussian)))
  beside = Point { x: Length(20) + Length.units(each(1..30)), y: 20 }
  expect predict_from_all(model, beside).variance < 1e-11
}

test "a model that passes for the samples is refused if a cell's variance is negative" {
  gap = point(213, 213)
  others = lattice(6, 71).samples.filter(sample => sample.at != gap)
  model = Model(survey_of(others.map(sample => (sample.at, 1.0))), Variogram(isotropic(:linear)))
  expect predict_from_all(model, gap) fails NegativeVariance { shape: :linear, .. }
}

test "a variance that's barely negative refuses the model, and isn't given as zero" {
  gap = point(213, 213)
  others = lattice(6, 71).samples.filter(sample => sample.at != gap)
  survey = survey_of(others.map(sample => (sample.at, 1.0)))

  // A nugget mends this model, so this closes in on the least one that's accepted.
  var too_small = 0.0, enough = 5.0
  for _ in 0..45 {
    nugget = (too_small + enough) / 2.0
    model = Model(survey, Variogram(Parameters { ..isotropic(:linear), nugget }))
    near = all_neighbors(model, gap)
    variance = squared_error(model.variogram, near, gap, solve(model.variogram, near, gap).weights)
    _ = predict(model.variogram, near, gap) catch NegativeVariance { .. } {
      expect variance < 0.0
      too_small = nugget
      continue
    }

    expect variance > -1e-9
    enough = nugget
  }

  expect 0.0 < too_small and enough < 5.0
}

type Digits = Int where 0 <= it <= 9999
type Exponent = Int where -8 <= it <= 6

test "an estimate that's a short decimal is the very number that a user would write" (
  digits: [Digits; 4],
  exponent: Exponent,
  shape: Shape,
) {
  readings = digits.map(reading => written(reading, exponent))

  // The middle of a rectangle gets the mean of its corners.
  corners = survey_of(List.filled_by(4, i => (point(i % 2 * 30, i / 2 * 20), readings[i])))
  expect predict_from_all(Model(corners, Variogram(isotropic(shape))), point(15, 10)).estimate
    == written(25 * (digits[0] + digits[1] + digits[2] + digits[3]), exponent - 2)

  // Along a row, the linear shape interpolates between the two samples beside the cell.
  row = survey_of(List.filled_by(4, i => (point(i * 10, 0), readings[i])))
  for x in 0..=10 {
    expect predict_from_all(Model(row, Variogram(isotropic(:linear))), point(x, 0)).estimate
      == written((10 - x) * digits[0] + x * digits[1], exponent - 1)
  }
}

test "an estimate keeps ten digits, in any unit" {
  unit = written(1, each(-300..=15))
  survey = survey_of([(point(0, 0), 0.0), (point(30, 0), unit)])
  estimate = predict_from_all(Model(survey, Variogram(isotropic(:linear))), point(10, 0)).estimate
  expect (estimate / unit).is_near(1.0 / 3.0, 5e-11)
}
