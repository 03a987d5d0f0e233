// Says how alike the readings at two points tend to be.
import ./cholesky { negligible }
import ./ellipse { Ellipse }
import ./geometry { Distance, Point }

pub type Shape = spherical | exponential | gaussian | linear

// Returns how much of the similarity is left at `lag` ranges. The two curves that never reach 0
// use the practical range, at which 5% is left.
fn Shape.similarity(self, lag: F64) -> F64 {
  match self {
    :spherical => if lag < 1.0 { 1.0 - lag * (1.5 - 0.5 * lag * lag) } else { 0.0 }
    :exponential => decay(3.0 * lag)
    :gaussian => decay(3.0 * lag * lag)
    :linear => if lag < 1.0 { 1.0 - lag } else { 0.0 }
  }
}

// `exp` is very slow when it underflows, so a curve is cut off once it's below a ten-thousandth of
// what the solver would drop anyway.
const max_exponent = (-(negligible / 10_000.0).ln()).ceil()

fn decay(exponent: F64) -> F64 {
  if exponent > max_exponent { 0.0 } else { (-exponent).exp() }
}

// The linear shape is only sure to be positive definite for points along one straight line.
pub fn Shape.is_valid_in_a_plane(self) -> Bool {
  match self {
    :spherical | :exponential | :gaussian => true
    :linear => false
  }
}

// Variances are in the square of the readings' unit.
pub type Sill = F64 where 0.0 < it <= 1e30, "has to be above 0, and at most 1e30"
pub type Nugget = F64 where 0.0 <= it <= 1e30, "has to be from 0 to 1e30"

// Degrees clockwise from north.
pub type Azimuth = F64 where -360.0 <= it <= 360.0, "has to be from -360 to 360"

// Similarity reaches `range` along the azimuth, and `minor_range` across it. The sill is the top of
// the curve, and so includes the nugget.
pub data Parameters {
  shape: Shape,
  sill: Sill,
  nugget: Nugget,
  range: Distance,
  minor_range: Distance,
  azimuth: Azimuth,
} where nugget <= sill and minor_range <= range

pub type Variogram {
  pub readonly parameters: Parameters,
  pub readonly ellipse: Ellipse,
  along: Axis,
  across: Axis,
  lag_margin: F64,
}
  // With one range, nearness is the ordinary distance, whatever the azimuth.
  claim if @parameters.minor_range == @parameters.range { @ellipse.is_circle() }

// A direction, scaled so that its range measures 1.
data Axis { east: F64, north: F64 }

fn Axis.new(azimuth: F64, range: Distance) -> Axis {
  angle = azimuth.to_radians()
  Axis { east: angle.sin() / F64(range.units), north: angle.cos() / F64(range.units) }
}

fn Axis.measure(self, from: Point, to: Point) -> F64 {
  F64(to.x.units - from.x.units) * @east + F64(to.y.units - from.y.units) * @north
}

pub fn Variogram.new(parameters: Parameters) -> Variogram {
  Parameters { range, minor_range, .. } = parameters

  // A circle has no direction, and turning its axes would only change how they round.
  azimuth = if minor_range == range { 0.0 } else { parameters.azimuth }
  Variogram {
    parameters,
    ellipse: Ellipse(range, minor_range, azimuth),
    along: Axis(azimuth, range),
    across: Axis(azimuth + 90.0, minor_range),
    // Rounding moves a squared lag by less than 2e-14 of itself, times the ratio of the ranges.
    lag_margin: 1.0 - 1e-13 * F64(range) / F64(minor_range),
  }
}

// The lag is the separation of two points, as a share of the range in their direction.
pub fn Variogram.lag_squared(self, a: Point, b: Point) -> F64 {
  along = @along.measure(a, b)
  across = @across.measure(a, b)
  along * along + across * across
}

// Whether one result of `lag_squared` is below another by more than rounding could explain.
pub fn Variogram.is_surely_less(self, a: F64, b: F64) -> Bool { a < b * @lag_margin }

// Returns the covariance as a share of the sill, which is 1 - variogram / sill. Working in shares
// makes every tolerance independent of the readings' unit.
pub fn Variogram.correlation(self, a: Point, b: Point) -> F64 {
  if a == b { return 1.0 }
  continuous_share = 1.0 - @parameters.nugget / @parameters.sill
  continuous_share * @parameters.shape.similarity(@lag_squared(a, b).sqrt())
}
