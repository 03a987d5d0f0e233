// A block's outline: a closed line that may be concave, and never meets itself.
import ./area { is_on_segment, turn }
import ./geometry { Offset, Point }
import ./grid { Bounds }

pub table Flaw    | message: Str {
  too_few_corners | "has fewer than three corners"
  meets_itself    | "crosses or touches itself"
}

data Edge { from: Point, to: Point }

pub type Outline { pub readonly corners: List<Point>, edges: List<Edge>, bounds: Bounds }
  claim @corners.size >= 3 and @edges.size == @corners.size
  claim every i, edge in @edges {
    edge.from == @corners[i] and edge.to == @corners[(i + 1) % @corners.size]
  }
  claim every corner in @corners { @bounds.south <= corner.y <= @bounds.north }

pub fn Outline.new(points: [Point]) -> Outline {
  var corners = copy points
  corners.dedup()
  if corners.last() == corners.first() { _ = corners.pop() }
  if corners.size < 3 { fail Flaw.too_few_corners }

  edges = List.filled_by(corners.size, i => {
    Edge { from: corners[i], to: corners[(i + 1) % corners.size] }
  })

  if meets_itself(edges) { fail Flaw.meets_itself }
  Outline { corners, edges, bounds: Bounds.around(corners) }
}

// Walking east from a point that's inside, you cross the outline an odd number of times.
pub spec fn Outline.holds(self, x: Int, y: Int) -> Bool { @edges_east_of(x, y) % 2 == 1 }

pub spec fn Outline.edges_east_of(self, x: Int, y: Int) -> Int {
  @edges.count(
    edge => rises_east_of(edge.from, edge.to, x, y) or rises_east_of(edge.to, edge.from, x, y)
  )
}

// The point counts as north of a corner that it's level with, and east of an edge that it's on.
spec fn rises_east_of(low: Point, high: Point, x: Int, y: Int) -> Bool {
  low.y.units <= y < high.y.units
    and (x - low.x.units) * (high.y.units - low.y.units)
      < (high.x.units - low.x.units) * (y - low.y.units)
}

// Returns each x at which the outline crosses the line a hair north of `y`, in millionths and
// rounded up.
pub fn Outline.crossings(self, y: Offset) -> List<Int> {
  claim every x: i128 { count_above(result, x) == @edges_east_of(x, y.units) }

  if y < @bounds.south or y >= @bounds.north { return [] }

  var found = List<Int>()
  for edge in @edges {
    if edge.from.y <= y < edge.to.y { found.push(crossing(edge.from, edge.to, y)) }
    if edge.to.y <= y < edge.from.y { found.push(crossing(edge.to, edge.from, y)) }
  }

  found
}

pub spec fn count_above(positions: [Int], limit: Int) -> Int {
  positions.count(position => position > limit)
}

fn crossing(low: Point, high: Point, y: Offset) -> Int {
  require low.y <= y < high.y
  claim every x: i128 { (result > x) == rises_east_of(low, high, x, y.units) }

  westward = i128(low.x.units - high.x.units) * (y.units - low.y.units)
  Int(low.x.units - westward.floor_div(high.y.units - low.y.units))
}

// Goes from west to east, so that a traced outline of many short edges needn't try every pair.
fn meets_itself(edges: [Edge]) -> Bool {
  eastward = List.filled_by(edges.size, i => i).sorted_by(i => edges[i].west())
  for position, i in eastward {
    for j in eastward[position + 1..] {
      if edges[j].west() > edges[i].east() { break }
      is_flaw = if (i + 1) % edges.size == j {
        doubles_back(edges[i], edges[j])
      } else if (j + 1) % edges.size == i {
        doubles_back(edges[j], edges[i])
      } else {
        edges[i].meets(edges[j])
      }

      if is_flaw { return true }
    }
  }

  false
}

fn doubles_back(edge: Edge, next: Edge) -> Bool { edge.has(next.to) or next.has(edge.from) }

fn Edge.west(self) -> Int { min(@from.x.units, @to.x.units) }
fn Edge.east(self) -> Int { max(@from.x.units, @to.x.units) }
fn Edge.has(self, point: Point) -> Bool { is_on_segment(@from, @to, point) }

fn Edge.meets(self, other: Edge) -> Bool {
  if @separates(other.from, other.to) and other.separates(@from, @to) { return true }
  @has(other.from) or @has(other.to) or other.has(@from) or other.has(@to)
}

// The points are on opposite sides of the line through this edge.
fn Edge.separates(self, a: Point, b: Point) -> Bool {
  turn(@from, @to, a).sign() * turn(@from, @to, b).sign() < 0
}
