import ./fixtures { point }

// So few places that repeats, straight lines and points on an edge are common.
type Step = Int where 0 <= it <= 4

// A point is outside just if some direction has every sample behind it. Among points this close,
// one of these directions does if any does.
fn is_fenced_off(samples: [(Step, Step)], x: Int, y: Int) -> Bool {
  for east in -10..=10 {
    for north in -10..=10 {
      if samples.all(((sx, sy)) => (sx - x) * east + (sy - y) * north < 0) { return true }
    }
  }

  false
}

test "covers just the points that no fence cuts off" (samples: List<(Step, Step)>) {
  area = Area.around(samples.map(((x, y)) => point(x, y)))
  for x in -1..=5 {
    for y in -1..=5 {
      expect area.covers(point(x, y)) != is_fenced_off(samples, x, y)
    }
  }
}

test "a slanted edge is exact, at the largest coordinates" {
  far = 1_000_000_000
  area = Area.around([point(-far, -far), point(far, -far), point(far, far)])
  expect area.covers(Point { x: 0.3, y: 0.3 })
  expect not area.covers(Point { x: 0.3, y: 0.300001 })
}

test "samples along one row cover only that row" {
  area = Area.around([point(0, 0), point(6, 3), point(2, 1)])
  expect area.covers(point(4, 2))
  expect not area.covers(each(point(8, 4), point(-2, -1), point(4, 1)))
}
