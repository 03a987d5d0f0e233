// Why the hull that area.stet builds is the right one.
part of area

// This is `turn`, for proofs: it's positive if c is to the left of the line from a to b.
spec fn side(a: Point, b: Point, c: Point) -> Int {
  opaque
  (b.x.units - a.x.units) * (c.y.units - a.y.units)
    - (b.y.units - a.y.units) * (c.x.units - a.x.units)
}

// More than any two offsets differ by, in units.
const tilt = 1 << 53

// Orders points by x and then y, or the other way round. It does so by measuring along a direction
// that's so nearly east that no two points tie.
spec fn rank(point: Point, is_eastward: Bool) -> Int {
  if is_eastward {
    point.x.units * tilt + point.y.units
  } else {
    -point.x.units * tilt - point.y.units
  }
}

spec fn is_in_order(points: [Point], is_eastward: Bool) -> Bool {
  every j in 0..points.size {
    every i in 0..j { rank(points[i], is_eastward) <= rank(points[j], is_eastward) }
  }
}

spec fn is_convex(chain: [Point]) -> Bool {
  every k in 0..chain.size {
    every j in 0..k {
      every i in 0..j { side(chain[i], chain[j], chain[k]) > 0 }
    }
  }
}

// The point isn't to the right of any of the chain's edges.
spec fn is_left_of(chain: [Point], point: Point) -> Bool {
  every i in 1..chain.size { side(chain[i - 1], chain[i], point) >= 0 }
}

// The edge from `from` to `to` has on its left all the points that aren't behind `from`.
spec fn clears(points: [Point], from: Point, to: Point, is_eastward: Bool) -> Bool {
  every point in points {
    if rank(point, is_eastward) >= rank(from, is_eastward) { side(from, to, point) >= 0 }
  }
}

proof fn side_symmetry(a: Point, b: Point, c: Point) {
  claim side(a, b, c) == side(b, c, a) and side(a, b, c) == side(c, a, b)
  claim side(a, b, c) == -side(a, c, b) and side(a, b, c) == -side(b, a, c)
}

// Each fact below about four points is this one, with the signs of two of its terms known.
proof fn ranks_balance(origin: Point, a: Point, b: Point, c: Point, is_eastward: Bool) {
  spec base = rank(origin, is_eastward)
  claim side(origin, b, c) * (rank(a, is_eastward) - base)
      + side(origin, c, a) * (rank(b, is_eastward) - base)
      + side(origin, a, b) * (rank(c, is_eastward) - base)
    == 0
}

// Cutting from a straight to c, past a corner b that doesn't turn left, loses no point.
proof fn shortcut_loses_nothing(a: Point, b: Point, c: Point, point: Point, is_eastward: Bool) {
  require rank(a, is_eastward) < rank(b, is_eastward) <= rank(c, is_eastward)
  require rank(a, is_eastward) <= rank(point, is_eastward)
  require side(a, b, c) <= 0, side(a, b, point) >= 0
  claim side(a, c, point) >= 0

  ranks_balance(a, b, c, point, is_eastward)
  side_symmetry(a, b, point)
}

// After a left turn at b, a point that's behind b is still on the left.
proof fn left_turn_loses_nothing(a: Point, b: Point, c: Point, point: Point, is_eastward: Bool) {
  require rank(a, is_eastward) <= rank(b, is_eastward) <= rank(c, is_eastward)
  require rank(point, is_eastward) < rank(b, is_eastward)
  require side(a, b, c) > 0, side(a, b, point) >= 0
  claim side(b, c, point) > 0 and side(point, b, c) > 0

  ranks_balance(b, a, c, point, is_eastward)
  side_symmetry(a, b, c)
  side_symmetry(a, b, point)
  side_symmetry(b, c, point)
}

proof fn left_turns_add_up(a: Point, b: Point, c: Point, d: Point, is_eastward: Bool) {
  require rank(a, is_eastward)
    <= rank(b, is_eastward)
    <= rank(c, is_eastward)
    <= rank(d, is_eastward)
  require side(a, b, c) > 0, side(b, c, d) > 0
  claim side(a, b, d) > 0

  ranks_balance(b, a, c, d, is_eastward)
  side_symmetry(a, b, c)
  side_symmetry(a, b, d)
}

// The chain is convex, goes through some of the points in order from the first of them, and has
// them all on its left.
spec fn supports(chain: [Point], points: [Point], is_eastward: Bool) -> Bool {
  chain.size > 0
    and is_in_order(chain, is_eastward)
    and is_convex(chain)
    and every corner in chain { points.has(corner) }
    and every point in points {
      rank(chain[0], is_eastward) <= rank(point, is_eastward) and is_left_of(chain, point)
    }
}

proof fn may_pop(chain: [Point], done: [Point], next: Point, is_eastward: Bool) {
  require chain.size >= 2, supports(chain, done, is_eastward)
  require every point in done { rank(point, is_eastward) <= rank(next, is_eastward) }
  require clears(done, chain[chain.size - 1], next, is_eastward)
  require side(chain[chain.size - 2], chain[chain.size - 1], next) <= 0
  claim supports(chain[..chain.size - 1], done, is_eastward)
  claim clears(done, chain[chain.size - 2], next, is_eastward)

  (a, b) = (chain[chain.size - 2], chain[chain.size - 1])
  if a != b {
    prove every point in done {
      if rank(point, is_eastward) >= rank(a, is_eastward) { side(a, next, point) >= 0 }
    } by {
      shortcut_loses_nothing(a, b, next, point, is_eastward)
    }
  }
}

proof fn may_push(chain: [Point], done: [Point], next: Point, is_eastward: Bool) {
  require supports(chain, done, is_eastward)
  require every point in done { rank(point, is_eastward) <= rank(next, is_eastward) }
  require clears(done, chain[chain.size - 1], next, is_eastward)
  require chain.size < 2 or side(chain[chain.size - 2], chain[chain.size - 1], next) > 0
  claim supports(chain + [next], done + [next], is_eastward)

  top = chain.size - 1
  prove every point in done {
    if rank(point, is_eastward) < rank(chain[top], is_eastward) {
      side(chain[top], next, point) > 0 and side(point, chain[top], next) > 0
    }
  } by {
    left_turn_loses_nothing(chain[top - 1], chain[top], next, point, is_eastward)
  }

  prove every i in 0..top { side(chain[i], chain[top], next) > 0 }

  prove every j in 0..top {
    every i in 0..j { side(chain[i], chain[j], next) > 0 }
  } by {
    left_turns_add_up(chain[i], chain[j], chain[top], next, is_eastward)
  }
}

// The triangles that `covers` tries all go counterclockwise.
spec fn fans_out(corners: [Point]) -> Bool {
  every i in 2..corners.size { side(corners[0], corners[i - 1], corners[i]) > 0 }
}

// The point is on the left of every edge, and between the ends if the edges make only a line.
spec fn encloses(corners: [Point], point: Point) -> Bool {
  last = corners.last() else return false
  is_left_of(corners, point)
    and side(last, corners[0], point) >= 0
    and (corners.size >= 3 or rank(corners[0], true) <= rank(point, true) <= rank(last, true))
}

proof fn halves_join(lower: [Point], upper: [Point], points: [Point]) {
  require lower.size > 0, upper.size > 0
  require supports(lower + [upper[0]], points, true),
    supports(upper + [lower[0]], points.reversed(), false)
  claim fans_out(lower + upper)
  claim every point in points { encloses(lower + upper, point) }
}

proof fn some_sample_leads(samples: [Point], point: Point, east: Int, north: Int) {
  require surround(samples, point), east.abs() <= tilt, north.abs() <= tilt
  claim any sample in samples { lead(sample, point, east, north) >= 0 }
}

proof fn stays_left(samples: [Point], point: Point, a: Point, b: Point) {
  require surround(samples, point), every sample in samples { side(a, b, sample) >= 0 }
  claim side(a, b, point) >= 0

  some_sample_leads(samples, point, b.y.units - a.y.units, a.x.units - b.x.units)
}

// Edges that enclose the samples also enclose each point that they surround.
proof fn stays_enclosed(corners: [Point], samples: [Point], point: Point) {
  require surround(samples, point), every sample in samples { encloses(corners, sample) }
  claim encloses(corners, point)

  some_sample_leads(samples, point, tilt, 1)
  some_sample_leads(samples, point, -tilt, -1)
  prove every i in 1..corners.size { side(corners[i - 1], corners[i], point) >= 0 } by {
    stays_left(samples, point, corners[i - 1], corners[i])
  }

  stays_left(samples, point, corners[corners.size - 1], corners[0])
}

proof fn hull_is_exact(area: Area, samples: [Point], point: Point) {
  require every corner in area.corners { samples.has(corner) }
  require every sample in samples { encloses(area.corners, sample) }
  claim area.covers(point) == surround(samples, point)

  if surround(samples, point) { stays_enclosed(area.corners, samples, point) }
}
