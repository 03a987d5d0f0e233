// Lays square cells over a rectangle.
import ./geometry { Distance, Length, Point, format_length, parse_coordinate }

pub data Bounds { west: Length, south: Length, east: Length, north: Length }
  where west <= east and south <= north

pub Bounds is Shown {
  fn text(self) -> Text {
    [@west, @south, @east, @north].map(edge => format_length(edge)).join(",")
  }
}

pub Bounds is FromText {
  misfit = "has to be WEST,SOUTH,EAST,NORTH, such as 0,0,200,150"

  fn read(text: Str) -> Bounds? {
    [some(west), some(south), some(east), some(north)] =
      text.split(',').map(edge => parse_coordinate(edge)) else return none
    if west > east or south > north { return none }
    Bounds { west, south, east, north }
  }
}

pub fn Bounds.around(points: [Point]) -> Bounds {
  require points.size > 0
  claim every point in points {
    result.west <= point.x <= result.east and result.south <= point.y <= result.north
  }

  // It's no larger than it has to be.
  claim any point in points { point.x == result.west }
  claim any point in points { point.x == result.east }
  claim any point in points { point.y == result.south }
  claim any point in points { point.y == result.north }

  var west = points[0].x, south = points[0].y, east = points[0].x, north = points[0].y
  for point in points {
    (west, east) = (min(west, point.x), max(east, point.x))
    (south, north) = (min(south, point.y), max(north, point.y))
  }

  Bounds { west, south, east, north }
}

// A whole plan is held in memory, so that nothing is written before a refusal. This stops a slip in
// the cell size from using all of it.
pub const max_cells = 25_000_000

pub data TooManyCells { columns: Int, rows: Int }

// Cells are numbered as a map is read: from west to east, starting with the northern row.
pub type Grid {
  pub readonly cell_size: Distance,
  pub readonly northwest: Point,
  pub readonly columns: Size,
  pub readonly rows: Size,
}

// Centers are on multiples of the cell size, so that maps from different surveys line up.
pub fn Grid.covering(bounds: Bounds, cell_size: Distance) -> Grid {
  claim if succeeds {
    result.cell_size == cell_size and 1 <= result.columns * result.rows <= max_cells
  }

  claim if succeeds {
    result.northwest.x.units % cell_size.units == 0
      and result.northwest.y.units % cell_size.units == 0
  }

  claim if succeeds { result.fits(bounds) }

  // It's only refused for too many cells, and they aren't overcounted: all but the outermost
  // columns and rows lie within the bounds.
  claim if fails TooManyCells(size) {
    size.columns * size.rows > max_cells
      and size.columns >= 1
      and (size.columns - 2) * cell_size.units < bounds.east.units - bounds.west.units
      and (size.rows - 2) * cell_size.units < bounds.north.units - bounds.south.units
  }

  west = nearest_multiple(bounds.west, cell_size)
  north = nearest_multiple(bounds.north, cell_size)
  columns = nearest_multiple(bounds.east, cell_size) - west + 1
  rows = north - nearest_multiple(bounds.south, cell_size) + 1
  if i128(columns) * rows > max_cells { fail TooManyCells { columns, rows } }
  Grid { cell_size, northwest: Point { x: cell_size * west, y: cell_size * north }, columns, rows }
}

// Each edge of the bounds is in the grid's outermost column or row on that side.
pub spec fn Grid.fits(self, bounds: Bounds) -> Bool {
  (west, north, size) = (@northwest.x.units, @northwest.y.units, @cell_size.units)
  is_in_cell(bounds.west, west, size)
    and is_in_cell(bounds.east, west + (@columns - 1) * size, size)
    and is_in_cell(bounds.north, north, size)
    and is_in_cell(bounds.south, north - (@rows - 1) * size, size)
}

// A line between two cells belongs to the eastern or northern one.
spec fn is_in_cell(position: Length, center: Int, size: Int) -> Bool {
  -size <= 2 * (position.units - center) < size
}

fn nearest_multiple(length: Length, step: Distance) -> Int {
  claim is_in_cell(length, result * step.units, step.units)

  (2 * length.units + step.units).floor_div(2 * step.units)
}

pub fn Grid.cell_count(self) -> Int { @columns * @rows }

pub fn Grid.center(self, index: Int) -> Point {
  require 0 <= index < @cell_count()
  claim every row in 0..@rows {
    every column in 0..@columns {
      if index == row * @columns + column {
        result.x.units == @northwest.x.units + column * @cell_size.units
          and result.y.units == @northwest.y.units - row * @cell_size.units
      }
    }
  }

  Point {
    x: @northwest.x + @cell_size * (index % @columns),
    y: @northwest.y - @cell_size * (index / @columns),
  }
}

// `region` is the option that could make the grid smaller.
pub fn TooManyCells.message(self, region: Str) -> Text {
  """
    the grid would be {@columns.with_commas()} by {@rows.with_commas()} cells, and the most is {max_cells.with_commas()} in all.
    Use a larger --cell or smaller {region}, or look for a mistyped coordinate.
    """
}
