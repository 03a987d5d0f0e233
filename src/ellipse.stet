// Says how near points are, in the variogram's proportions. It uses whole numbers, so that rounding
// neither breaks a tie nor hides a difference.
import big { Integer }
import ./geometry { Distance, Point }

// The squared lag of an offset (x, y) is in proportion to xx * x² + xy * x * y + yy * y². The
// weights are exact if the ranges are equal, or the azimuth is a multiple of 45 degrees. Otherwise
// they have about 60 digits, which is enough to see a millionth of a unit with any distances and
// ranges. By the same measure, an offset d along the azimuth comes to along * d².
pub type Ellipse { xx: Integer, xy: Integer, yy: Integer, along: Integer }

// An angle as the user wrote it. A float is only close to one such as 33.3.
type Degrees = Decimal(16)

pub fn Ellipse.new(range: Distance, minor_range: Distance, azimuth: F64) -> Ellipse {
  claim if range == minor_range { result.is_circle() }

  degrees = Degrees.from_float(azimuth, :half_even) else panic("an azimuth is at most a full turn")
  (cosine, sine) = cosine_and_sine(degrees * 2)
  major = Integer.from_int(range.units).pow(2)
  minor = Integer.from_int(minor_range.units).pow(2)
  circle = major.add(minor).mul(one)
  stretch = major.sub(minor)
  Ellipse {
    xx: circle.add(stretch.mul(cosine)),
    xy: stretch.mul(sine).mul_int(-2),
    yy: circle.sub(stretch.mul(cosine)),
    along: minor.mul(one).mul_int(2),
  }
}

// Grows in proportion to the squared lag from the center to the point.
pub spec fn Ellipse.remoteness(self, center: Point, point: Point) -> Int {
  opaque
  x = point.x.units - center.x.units
  y = point.y.units - center.y.units
  @xx.value() * (x * x) + @xy.value() * (x * y) + @yy.value() * (y * y)
}

// Whether remoteness goes by the ordinary distance alone.
pub spec fn Ellipse.is_circle(self) -> Bool {
  @xx.value() > 0 and @xy.value() == 0 and @yy.value() == @xx.value()
}

// Returns -1 if `a` is nearer to the center than `b`, 1 if it's farther, and 0 for a tie.
pub fn Ellipse.compare(self, center: Point, a: Point, b: Point) -> Int {
  spec excess = @remoteness(center, a) - @remoteness(center, b)
  claim result == if excess < 0 { -1 } else if excess > 0 { 1 } else { 0 }

  (ax, ay) = offset(center, a)
  (bx, by) = offset(center, b)
  prove excess
    == @xx.value() * (ax * ax - bx * bx)
      + @xy.value() * (ax * ay - bx * by)
      + @yy.value() * (ay * ay - by * by)

  @weigh(ax * ax - bx * bx, ax * ay - bx * by, ay * ay - by * by).sign()
}

// A squared lag that's beyond an edge by up to one part in this many counts as on it. So the last
// of the 60 digits can't drop a sample that's right on the edge, as some of a lattice often are.
pub const edge_parts = 1_000_000_000_000

// Whether the point is in the ellipse that reaches `radius` from the center, along the azimuth.
pub fn Ellipse.contains(self, center: Point, radius: Distance, point: Point) -> Bool {
  (x, y) = offset(center, point)
  edge = @along.mul_int(radius.units).mul_int(radius.units)
  @weigh(x * x, x * y, y * y).mul_int(edge_parts).compare(edge.mul_int(edge_parts + 1)) <= 0
}

fn Ellipse.weigh(self, xx: i128, xy: i128, yy: i128) -> Integer {
  claim result.value() == @xx.value() * xx + @xy.value() * xy + @yy.value() * yy

  @xx.mul(Integer.from_i128(xx))
    .add(@xy.mul(Integer.from_i128(xy)))
    .add(@yy.mul(Integer.from_i128(yy)))
}

fn offset(from: Point, to: Point) -> (i128, i128) {
  (to.x.units - from.x.units, to.y.units - from.y.units)
}

// Below, a fraction is held as a whole number of parts in `one`.
const one = Integer.from_int(10).pow(60)

const pi = Integer.parse_decimal("3141592653589793238462643383279502884197169399375105820974945")
  else panic("it's a number")

// Whole quarter turns are exact. The rest of the angle goes through the Taylor series.
fn cosine_and_sine(angle: Degrees) -> (Integer, Integer) {
  quarter_turn = Degrees(90).units
  radians =
    divide(pi.mul_int(angle.units.floor_mod(quarter_turn)), Integer.from_int(2 * quarter_turn))

  // The nth term is radians^n / n!, and is turned n quarters further than the first.
  var cosine = Integer.from_int(0), sine = Integer.from_int(0), term = one, n = 0
  while not term.is_zero() {
    match (angle.units.floor_div(quarter_turn) + n).floor_mod(4) {
      0 => cosine = cosine.add(term)
      1 => sine = sine.add(term)
      2 => cosine = cosine.sub(term)
      else => sine = sine.sub(term)
    }

    n += 1
    term = divide(term.mul(radians), one.mul_int(n))
  }

  (cosine, sine)
}

fn divide(number: Integer, divisor: Integer) -> Integer {
  number.div_rounded(divisor, :half_even) else panic("no divisor here is 0")
}
