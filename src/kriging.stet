// Ordinary kriging of one point from its neighbors.
import math
import ./cholesky
import ./geometry { Point }
import ./model { advice }
import ./neighbors { Neighbor }
import ./variogram { Shape, Variogram }

// The estimate can be trusted to `places` decimal places, of which there can be up to 318. That's
// an i16 since a plan holds a Prediction for each cell, and an Int would take 30% more memory.
pub type Prediction { pub readonly estimate: F64, pub readonly variance: F64, places: i16 }
  claim @variance >= 0.0

// One unit in that last place. Half is for the estimate's own rounding, and half for the solver's.
pub fn Prediction.rounding_error(self) -> F64 { F64(10).powi(-Int(@places)) }

// A shape that isn't valid in a plane can pass for the samples, and still fail once a cell is
// added to them.
pub data NegativeVariance { shape: Shape, cell: Point }

// `relative_variance` is the weighted average's expected squared error, as a share of the sill.
data Solution { weights: List<F64>, relative_variance: F64 }

// How far below 0 rounding can take a relative variance of 0, for weights of ordinary size.
const variance_tolerance = 1e-12

// An estimate is kept to this many digits of its largest reading.
const estimate_digits = 11

// 1e22 is the last power of ten that a float holds exactly.
const max_places = 22

// The neighbors have to come from a `Model` with this variogram.
pub fn predict(variogram: Variogram, neighbors: [Neighbor], cell: Point) -> Prediction {
  require neighbors.size > 0

  nearest = neighbors[0]
  if nearest.at == cell {
    return Prediction {
      estimate: nearest.reading,
      variance: 0.0,
      places: places_for(nearest.reading),
    }
  }

  Solution { weights, relative_variance } = solve(variogram, neighbors, cell)
  if relative_variance < -variance_tolerance * (1.0 + math.dot(weights, weights)) {
    fail NegativeVariance { shape: variogram.parameters.shape, cell }
  }

  readings = neighbors.map(neighbor => F64(neighbor.reading))
  places = places_for(readings.max() else panic("there's a neighbor"))
  estimate = weighted_average(weights, readings, places)
  variance = relative_variance * variogram.parameters.sill
  if not estimate.is_finite() or not variance.is_finite() {
    panic("the model's margin keeps the weights finite")
  }

  Prediction { estimate, variance: if variance > 0.0 { variance } else { 0.0 }, places }
}

// Zero has no first digit, so it counts as the smallest float.
fn places_for(largest_reading: F64) -> i16 {
  magnitude = max(largest_reading, F64.smallest_normal()).log10().floor().to_int()
    else panic("a reading is finite")
  i16(max(estimate_digits - 1 - magnitude, 0))
}

// Drops the last digits, which are only rounding error. Otherwise an average that's right on the
// target, or on zero, could come out just below it.
fn weighted_average(weights: [F64], readings: [F64], places: Int) -> F64 {
  // Averaging the differences from one reading gives the same result, as the weights sum to one.
  // But equal readings then give exactly that reading, however many digits it has.
  first = readings[0]
  change = math.sum_of_pairs(weights, readings, (weight, reading) => weight * (reading - first))
  if change == 0.0 { return first }

  if places > max_places { return first + change }
  scale = F64(10).powi(places)
  ((first + change) * scale).round() / scale
}

// With C for the neighbors' correlations and c for theirs with the cell, the best weights w satisfy
// C w + m = c and sum to one, where m is a Lagrange multiplier. So w = C⁻¹c - m C⁻¹1.
fn solve(variogram: Variogram, neighbors: [Neighbor], cell: Point) -> Solution {
  matrix = cholesky.factor(
    neighbors.size,
    (i, j) => variogram.correlation(neighbors[i].at, neighbors[j].at),
  ) catch _ {
    panic("part of a positive definite matrix is positive definite")
  }

  with_cell = neighbors.map(neighbor => variogram.correlation(neighbor.at, cell))
  var weights = matrix.solve(with_cell)
  correction = matrix.solve(List.filled(neighbors.size, 1.0))
  multiplier = (math.sum(weights) - 1.0) / math.sum(correction)
  for i in 0..weights.size { weights[i] -= multiplier * correction[i] }

  relative_variance = 1.0 - math.dot(weights, with_cell) - multiplier
  Solution { weights, relative_variance }
}

pub fn NegativeVariance.message(self) -> Text {
  """
    the model is refused: it gives a negative variance at {@cell}, because its covariance
    matrix stops being positive definite when that cell is added to the samples.
    {advice(@shape)}
    """
}
