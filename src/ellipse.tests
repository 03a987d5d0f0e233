import random
import ./fixtures { isotropic }
import ./geometry { Length }
import ./variogram { Parameters, Variogram }

fn is_within(a: Integer, b: Integer, parts: Int) -> Bool {
  a.sub(b).abs().compare(Integer.from_int(parts)) <= 0
}

test "the cosine and sine of whole quarter turns are exact" {
  quarters = each(-8..=8)
  (cosine, sine) = [(1, 0), (0, 1), (-1, 0), (0, -1)][quarters.floor_mod(4)]
  expect cosine_and_sine(Degrees(quarters * 90)) == (one.mul_int(cosine), one.mul_int(sine))
}

test "other angles are right to 59 digits" {
  half = divide(one, Integer.from_int(2))
  expect is_within(cosine_and_sine(each(60, -60, 420, -660)).0, half, 10)
  expect is_within(cosine_and_sine(each(30, 150, -210, 510)).1, half, 10)
}

// Anything from a millionth to a billion, with each number of digits as likely as the others.
fn any_distance(edit rng: random.Rng) -> Distance {
  Length.units(1 + rng.below(10.pow(rng.below(16))))
}

// The proof that a cell uses the nearest samples takes this for granted.
test "two rounded lags are never far enough off for the wrong one to seem surely less" (seed: u32) {
  var rng = random.new(seed)
  for _ in 0..10 {
    (a, b) = (any_distance(edit rng), any_distance(edit rng))
    (range, minor_range) = (max(a, b), min(a, b))
    azimuth = if rng.chance(0.3) {
      F64(45 * rng.below(17) - 360)
    } else {
      720.0 * rng.float() - 360.0
    }

    variogram = Variogram(Parameters { ..isotropic(:linear), range, minor_range, azimuth })
    Ellipse { xx, xy, yy, .. } = variogram.ellipse
    at_range = one.mul_int(2).mul(Integer.from_i128(i128(range.units) * minor_range.units).pow(2))
    for _ in 0..20 {
      // Rounding does the most harm where a point is as many ranges along the azimuth as across it.
      size = F64(any_distance(edit rng).units)
      along = size * (2.0 * rng.float() - 1.0)
      across = size * (2.0 * rng.float() - 1.0)
        * if rng.chance(0.8) { F64(minor_range) / F64(range) } else { 1.0 }
      (east, north) = (azimuth.to_radians().sin(), azimuth.to_radians().cos())
      x = (along * east + across * north).round().to_int() else panic("it's finite")
      y = (along * north - across * east).round().to_int() else panic("it's finite")

      exact = xx
          .mul_int(x)
          .mul_int(x)
          .add(xy.mul_int(x).mul_int(y))
          .add(yy.mul_int(y).mul_int(y))
          .divide_to_float(at_range)
        else panic("a lag fits in a float")
      rounded = variogram.lag_squared(
        Point { x: 0, y: 0 },
        Point { x: Length.units(x), y: Length.units(y) },
      )
      error = (rounded - exact).abs()
      expect not variogram.is_surely_less(exact - 2.0 * error, exact + 2.0 * error)
    }
  }
}
