// The sampled area, which is the convex hull of the samples and includes its edge.
part proofs/area

import ./geometry { Point }

// The corners go counterclockwise. There are fewer than three if the samples lie on one line.
pub type Area { pub readonly corners: List<Point> }
  claim fans_out(@corners)

// Whichever way you face from the point, some sample is at least as far that way. That's what it
// means to be in their convex hull, or on its edge.
pub spec fn surround(samples: [Point], point: Point) -> Bool {
  every east: Int, north: Int {
    any sample in samples { lead(sample, point, east, north) >= 0 }
  }
}

// This is Andrew's monotone chain.
pub fn Area.around(points: [Point]) -> Area {
  claim every corner in result.corners { points.has(corner) }
  claim every point: Point { result.covers(point) == surround(points, point) } by {
    hull_is_exact(result, points, point)
  }

  if points.size < 2 { return Area { corners: copy points } }
  eastward = points.sorted_by(point => (point.x, point.y))
  westward = eastward.reversed()
  (lower, upper) = (half_hull(eastward), half_hull(westward))
  prove every corner in lower { points.has(corner) }
  prove every corner in upper { points.has(corner) }
  proof halves_join(lower, upper, eastward)
  Area { corners: lower + upper }
}

// Leaves out the last point, with which the other half begins.
fn half_hull(points: [Point]) -> List<Point> {
  proved require points.size >= 2
  proved require is_in_order(points, true) or is_in_order(points, false)
  claim every corner in result { points.has(corner) }

  // With that last point, it's a convex chain that has every point on its left.
  spec is_eastward = rank(points[0], true) <= rank(points[points.size - 1], true)
  claim result.size > 0 and result[0] == points[0]
  claim supports(result + [points[points.size - 1]], points, is_eastward)

  var chain = List<Point>()
  for index, point in points {
    invariant if index == 0 {
      chain.size == 0
    } else {
      chain.size >= min(index, 2)
        and chain[0] == points[0]
        and chain[chain.size - 1] == points[index - 1]
        and supports(chain, points[..index], is_eastward)
    }

    spec done = points[..index]
    while chain.size >= 2 and turn(chain[chain.size - 2], chain[chain.size - 1], point) <= 0 {
      // The chain has the earlier points on its left, and so does the edge that's about to be
      // added, from its start onward.
      invariant if index == 0 {
        chain.size == 0
      } else {
        supports(chain, done, is_eastward)
          and chain[0] == points[0]
          and clears(done, chain[chain.size - 1], point, is_eastward)
      }

      proof may_pop(chain, done, point, is_eastward)
      _ = chain.pop()
    }

    proof if index > 0 { may_push(chain, done, point, is_eastward) }
    chain.push(point)
  }

  _ = chain.pop()
  chain
}

pub fn Area.covers(self, point: Point) -> Bool {
  // No straight fence has a covered point on one side and every corner on the other.
  claim if result {
    every east: Int {
      every north: Int {
        any corner in @corners { lead(corner, point, east, north) >= 0 }
      }
    }
  }

  claim if encloses(@corners, point) { result }

  first = @corners.first() else return false
  if @corners.size < 3 {
    return is_on_segment(first, @corners[@corners.size - 1], point)
  }

  for i in 2..@corners.size {
    invariant if encloses(@corners, point) { i == 2 or side(first, @corners[i - 1], point) > 0 }

    if is_in_triangle(first, @corners[i - 1], @corners[i], point) { return true }
  }

  false
}

// How far `a` is ahead of `b` in the direction (east, north), times that direction's length.
spec fn lead(a: Point, b: Point, east: Int, north: Int) -> Int {
  (a.x.units - b.x.units) * east + (a.y.units - b.y.units) * north
}

// Returns twice the triangle's area, which is positive if a, b, c turn left.
pub fn turn(a: Point, b: Point, c: Point) -> i128 {
  claim result == side(a, b, c)

  i128(b.x.units - a.x.units) * (c.y.units - a.y.units)
    - i128(b.y.units - a.y.units) * (c.x.units - a.x.units)
}

fn is_in_triangle(a: Point, b: Point, c: Point, point: Point) -> Bool {
  claim every east: Int, north: Int {
    if result {
      lead(a, point, east, north) >= 0
        or lead(b, point, east, north) >= 0
        or lead(c, point, east, north) >= 0
    }
  } by {
    leads_balance(a, b, c, point, east, north)
  }

  claim result
    == (side(a, b, c) > 0
      and side(a, b, point) >= 0
      and side(b, c, point) >= 0
      and side(a, c, point) <= 0)

  turn(a, b, c) > 0 and turn(point, b, c) >= 0 and turn(point, c, a) >= 0 and turn(point, a, b) >= 0
}

// A point is the average of a triangle's corners, each weighted by the area that faces it.
proof fn leads_balance(a: Point, b: Point, c: Point, point: Point, east: Int, north: Int) {
  claim turn(point, b, c) + turn(point, c, a) + turn(point, a, b) == turn(a, b, c)
  claim turn(point, b, c) * lead(a, point, east, north)
      + turn(point, c, a) * lead(b, point, east, north)
      + turn(point, a, b) * lead(c, point, east, north)
    == 0
}

pub fn is_on_segment(a: Point, b: Point, point: Point) -> Bool {
  claim every east: Int, north: Int {
    if result {
      lead(a, point, east, north) >= 0 or lead(b, point, east, north) >= 0
    }
  } by {
    leads_are_in_proportion(a, b, point, east, north)
  }

  claim if side(a, b, point) == 0 and rank(a, true) <= rank(point, true) <= rank(b, true) { result }

  turn(point, a, b) == 0
    and min(a.x, b.x) <= point.x <= max(a.x, b.x)
    and min(a.y, b.y) <= point.y <= max(a.y, b.y)
}

// Along one line, a lead grows in step with x, and with y.
proof fn leads_are_in_proportion(a: Point, b: Point, point: Point, east: Int, north: Int) {
  claim if turn(point, a, b) == 0 {
    lead(a, point, east, north) * (b.x.units - point.x.units)
        == lead(b, point, east, north) * (a.x.units - point.x.units)
      and lead(a, point, east, north) * (b.y.units - point.y.units)
        == lead(b, point, east, north) * (a.y.units - point.y.units)
  }
}
