import ./fixtures { isotropic, point }

fn correlation_at(parameters: Parameters, x: Int, y: Int) -> F64 {
  Variogram(parameters).correlation(point(0, 0), point(x, y))
}

test "each shape has its textbook values at half the range, and at twice the range" {
  (shape, half, twice) = each(
    (Shape.spherical, 0.3125, 0.0),
    (Shape.exponential, 0.223130160148, 0.002478752177),
    (Shape.gaussian, 0.472366552741, 0.000006144212),
    (Shape.linear, 0.5, 0.0),
  )
  expect correlation_at(isotropic(shape), 30, 40).is_near(half, 1e-11)
  expect correlation_at(isotropic(shape), -200, 0).is_near(twice, 1e-11)
}

test "the nugget applies at any separation but none" {
  parameters = Parameters { ..isotropic(:linear), nugget: 2.0 }
  expect correlation_at(parameters, 0, 0) == 1.0
  expect correlation_at(parameters, 0, 1).is_near(0.8 * 0.99, 1e-12)
}

test "similarity reaches farthest along the azimuth, which is clockwise from north" {
  north = Parameters { ..isotropic(:linear), minor_range: 20 }
  expect correlation_at(north, 0, 10).is_near(0.9, 1e-12)
  expect correlation_at(north, 10, 0).is_near(0.5, 1e-12)

  // This is the direction of 3 east and 4 north.
  tilted = Parameters { ..north, azimuth: 36.86989764584402 }
  expect correlation_at(tilted, 6, 8).is_near(0.9, 1e-12)
  expect correlation_at(tilted, -8, 6).is_near(0.5, 1e-12)
}

test "a correlation is from 0 to 1, and the same both ways" (
  parameters: Parameters,
  a: Point,
  b: Point,
) {
  model = Variogram(parameters)
  expect 0.0 <= model.correlation(a, b) <= 1.0
  expect model.correlation(a, b) == model.correlation(b, a)
}

// The search and the weights both go by these, so even their last bits can change a cell.
test "with equal ranges, the azimuth changes no lag or correlation at all" (
  parameters: Parameters,
  a: Point,
  b: Point,
) {
  circular = Parameters { ..parameters, minor_range: parameters.range }
  turned = Variogram(circular)
  north = Variogram(Parameters { ..circular, azimuth: 0.0 })
  expect turned.lag_squared(a, b) == north.lag_squared(a, b)
  expect turned.correlation(a, b) == north.correlation(a, b)
}

test "a shape that fades keeps to its curve, and is never subnormal" {
  (shape, power) = each((Shape.exponential, 1), (Shape.gaussian, 2))
  for x in 1..26_000 by 7 {
    found = correlation_at(isotropic(shape), x, 0)
    curve = (-3.0 * (F64(x) / 100.0).powi(power)).exp()
    expect found.is_near(curve, 1e-12 * curve + 1e-100)
    expect found == 0.0 or found >= F64.smallest_normal()
  }
}
