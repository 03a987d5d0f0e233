import ./fixtures { isotropic, lattice, point, survey_of }
import ./geometry { Point }
import ./variogram { Parameters }

fn outcome(survey: Survey, parameters: Parameters) -> Text {
  _ = Model(survey, Variogram(parameters)) catch Refusal(refusal) { return refusal.message() }
  "accepted"
}

test "the linear shape is refused on a lattice where it gives a negative variance" {
  survey = lattice(8, 71)
  linear = Variogram(isotropic(:linear))

  // This shows, without factoring, that the refusal is right: adding and subtracting the samples
  // like the squares of a chessboard gives a sum whose variance is negative.
  var variance = 0.0
  for i, a in survey.samples {
    for j, b in survey.samples {
      sign = if (i % 8 + i / 8 + j % 8 + j / 8) % 2 == 0 { 1.0 } else { -1.0 }
      variance += sign * linear.correlation(a.at, b.at)
    }
  }

  expect variance < -0.5
  expect outcome(survey, isotropic(:linear)).ends_with("Try --shape spherical.")
  expect outcome(survey, isotropic(each(Shape.spherical, :exponential, :gaussian))) == "accepted"
}

test "the linear shape is accepted along one row of vines" {
  row = survey_of(List.filled_by(40, i => (point(i * 7, i * 3), 1.0)))
  expect outcome(row, isotropic(:linear)) == "accepted"
}

test "a matrix that's singular but for rounding is refused, and a nugget mends it" {
  twins = survey_of([(point(0, 0), 1.0), (point(50, 0), 2.0), (Point { x: 0.001, y: 0 }, 3.0)])
  expect outcome(twins, isotropic(:gaussian)) == """
    the model is refused: its covariance matrix for these samples isn't positive definite,
    or so nearly isn't that rounding would decide the map. It could give unsolvable equations or
    negative variances. The trouble starts at S2 (line 4), whose closest earlier sample is S0 (line 2).
    The model makes close samples almost identical. Try a larger --nugget or a shorter --range.
    """
  expect outcome(twins, Parameters { ..isotropic(:gaussian), nugget: 0.01 }) == "accepted"
}

test "the verdict doesn't depend on the readings' unit" {
  sill = each(1e-20, 1.0, 1e20)
  expect outcome(lattice(6, 5), Parameters { ..isotropic(:gaussian), sill }) != "accepted"
  expect outcome(lattice(6, 5), Parameters { ..isotropic(:spherical), sill }) == "accepted"
}
