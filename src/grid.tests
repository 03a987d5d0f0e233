import ./fixtures { point }
import ./geometry { Coordinate }

fn centers(grid: Grid) -> List<Point> {
  List.filled_by(grid.cell_count(), index => grid.center(index))
}

test "cells are centered on multiples of their size, with the northern row first" {
  grid = Grid.covering(Bounds.around([point(12, -4), point(-7, 9)]), 10)
  expect centers(grid)
    == [point(-10, 10), point(0, 10), point(10, 10), point(-10, 0), point(0, 0), point(10, 0)]
}

test "the corners of the bounds are in the first cell and the last" (
  a: (Coordinate, Coordinate),
  b: (Coordinate, Coordinate),
  size: Distance,
) {
  bounds = Bounds.around([Point { x: a.0, y: a.1 }, Point { x: b.0, y: b.1 }])
  grid = Grid.covering(bounds, size) catch TooManyCells { columns, rows } {
    expect i128(columns) * rows > 25_000_000
    return
  }

  (first, last) = (grid.center(0), grid.center(grid.cell_count() - 1))
  for gap in [
    first.x - bounds.west,
    first.y - bounds.north,
    last.x - bounds.east,
    last.y - bounds.south,
  ] {
    expect gap.abs() * 2 <= size
  }
}

test "the largest grid is allowed, and no more" {
  expect Grid.covering(Bounds.around([point(1, 1), point(5000, 5000)]), 1).cell_count() == max_cells
  expect Grid.covering(Bounds.around([point(0, 1), point(5000, 5000)]), 1) fails TooManyCells {
    columns: 5001,
    rows: 5000,
  }
}

expect Bounds.read("-5, 0,2.5,9") == Bounds { west: -5, south: 0, east: 2.5, north: 9 }
expect Bounds.read(each("", "0,0,1", "0,0,1,1,1", "2,0,1,1", "0,2,1,1", "0,0,1,2e9")) is none
