// Accepts a variogram for a survey only if their covariance matrix is positive definite.
import ./cholesky
import ./samples { Sample }
import ./survey { Survey }
import ./variogram { Shape, Variogram }

// Every eigenvalue has to exceed this share of the sill, since one that's any nearer to 0 lets
// rounding decide the weights. Any subset of the samples, such as a cell's neighbors, then has the
// same margin.
const eigenvalue_margin = 1e-9

// Only this module can make one, so nothing can be estimated from a model that wasn't checked.
pub type Model { pub readonly survey: Survey, pub readonly variogram: Variogram }

// The matrix first fails at `sample`. Of the samples before it, `closest` is the most like it.
pub data Refusal { shape: Shape, sample: Sample, closest: Sample }

pub fn Model.new(take survey: Survey, variogram: Variogram) -> Model {
  claim if succeeds {
    identical(result.survey, old survey) and identical(result.variogram, variogram)
  }

  samples = survey.samples

  // Taking the margin off the diagonal takes it off each eigenvalue.
  _ = cholesky.factor(samples.size, (i, j) => {
    variogram.correlation(samples[i].at, samples[j].at)
      - if i == j { eigenvalue_margin } else { 0.0 }
  }) catch cholesky.NotPositiveDefinite { row } {
    sample = samples[row]
    closest = samples[..row].min_by(other => variogram.lag_squared(sample.at, other.at))
      else panic("one sample alone is positive definite")
    fail Refusal { shape: variogram.parameters.shape, sample, closest }
  }

  Model { survey, variogram }
}

pub fn Refusal.message(self) -> Text {
  """
    the model is refused: its covariance matrix for these samples isn't positive definite,
    or so nearly isn't that rounding would decide the map. It could give unsolvable equations or
    negative variances. The trouble starts at {@sample}, whose closest earlier sample is {@closest}.
    {advice(@shape)}
    """
}

pub fn advice(shape: Shape) -> Text {
  if shape.is_valid_in_a_plane() {
    "The model makes close samples almost identical. Try a larger --nugget or a shorter --range."
  } else {
    "The {shape} shape is only safe along one straight line. Try --shape spherical."
  }
}
