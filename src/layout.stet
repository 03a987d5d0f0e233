// Gives each cell of a grid to the first block whose outline holds its center.
part proofs/layout

import parallel
import ./blocks { Block }
import ./geometry { Offset }
import ./grid { Grid }
import ./outline { count_above }

pub data EmptyBlock { name: Text }

// An owner is a position in `blocks`. A cell has room for just one, so it's never counted twice.
pub type Layout {
  pub readonly grid: Grid,
  pub readonly blocks: List<Block>,
  pub readonly owners_by_row: List<List<Size?>>,
}
  claim @owners_by_row.size == @grid.rows
  claim every row, owners in @owners_by_row {
    is_right_row(owners, @grid, @blocks, @grid.northwest.y.units - row * @grid.cell_size.units)
  }

spec fn is_right_row(owners: [Size?], grid: Grid, blocks: [Block], y: Int) -> Bool {
  owners.size == grid.columns
    and every column, owner in owners { is_first_holder(owner, blocks, x_of(grid, column), y) }
}

pub spec fn is_first_holder(owner: Size?, blocks: [Block], x: Int, y: Int) -> Bool {
  if owner is some(number) {
    number < blocks.size
      and blocks[number].outline.holds(x, y)
      and every earlier in 0..number { not blocks[earlier].outline.holds(x, y) }
  } else {
    every block in blocks { not block.outline.holds(x, y) }
  }
}

spec fn x_of(grid: Grid, column: Int) -> Int {
  grid.northwest.x.units + column * grid.cell_size.units
}

pub fn Layout.new(grid: Grid, blocks: [Block]) -> Layout {
  claim if succeeds { result.grid == grid and identical(result.blocks, blocks) }

  owners_by_row = parallel.filled_by(grid.rows, row => {
    owners_in_row(grid, blocks, grid.northwest.y - grid.cell_size * row)
  })

  var has_cell = List.filled(blocks.size, false)
  for owners in owners_by_row {
    for owner in owners {
      if owner is some(number) { has_cell[number] = true }
    }
  }

  if has_cell.find(false) is some(number) { fail EmptyBlock { name: blocks[number].name } }
  Layout { grid, blocks, owners_by_row }
}

pub fn Layout.owner(self, index: Int) -> Size? {
  require 0 <= index < @grid.cell_count()
  claim if @grid.center(index) returns center {
    is_first_holder(result, @blocks, center.x.units, center.y.units)
  }

  @owners_by_row[index / @grid.columns][index % @grid.columns]
}

// An outline is cut once for the whole row, which is far quicker than asking it about each cell.
fn owners_in_row(grid: Grid, blocks: [Block], y: Offset) -> List<Size?> {
  claim is_right_row(result, grid, blocks, y.units)

  var owners = List<Size?>.filled(grid.columns, none)
  for number, block in blocks {
    // The row is as it would be if the file ended before this block.
    invariant is_right_row(owners, grid, blocks[..number], y.units)

    fill_between(edit owners, cuts_in_row(grid, block, y), number)
  }

  owners
}

// Returns the first column after each crossing, from west to east.
fn cuts_in_row(grid: Grid, block: Block, y: Offset) -> List<Int> {
  claim result.is_sorted() and every cut in result { 0 <= cut <= grid.columns }
  claim every column in 0..grid.columns {
    count_above(result, column) == block.outline.edges_east_of(x_of(grid, column), y.units)
  }

  crossings = block.outline.crossings(y)
  cuts = crossings.map(x => columns_west_of(grid, x))
  prove every column in 0..grid.columns {
    count_above(cuts, column) == count_above(crossings, x_of(grid, column))
  }

  cuts.sorted()
}

// An outline may reach beyond the first center or the last.
fn columns_west_of(grid: Grid, x: Int) -> Int {
  claim 0 <= result <= grid.columns
  claim every column in 0..grid.columns { (result > column) == (x > x_of(grid, column)) }

  (x - grid.northwest.x.units).ceil_div(grid.cell_size.units).clamp(0, grid.columns)
}

// Gives `number` each free cell that has an odd number of cuts after it.
fn fill_between(edit owners: [Size?], cuts: [Int], number: Size) {
  proved require cuts.is_sorted(), every cut in cuts { 0 <= cut <= owners.size }
  claim every column in 0..owners.size {
    owners[column] == filled((old owners)[column], cuts, column, number)
  }

  var start = 0
  for passed, end in cuts {
    invariant start == if passed == 0 { 0 } else { cuts[passed - 1] }
    invariant every column in 0..owners.size {
      owners[column]
        == if column < start {
          filled((old owners)[column], cuts, column, number)
        } else {
          (old owners)[column]
        }
    }

    prove every column in start..end { count_above(cuts, column) == cuts.size - passed } by {
      count_splits(cuts, passed, column)
    }

    if (cuts.size - passed) % 2 == 1 {
      for column in start..end {
        if owners[column] is none { owners[column] = number }
      }
    }

    start = end
  }
}

spec fn filled(owner: Size?, cuts: [Int], column: Int, number: Size) -> Size? {
  if owner is none and count_above(cuts, column) % 2 == 1 { number } else { owner }
}

pub fn EmptyBlock.message(self) -> Text {
  """
    block "{@name}" gets no cell: its outline holds no cell's center, or only those of earlier blocks.
    Use a smaller --cell, or check its corners and its place in the file.
    """
}
