// Gives each cell of a grid to the first block whose outline holds its center.
import parallel
import ./blocks { Block }
import ./geometry { Offset }
import ./grid { Grid }

pub data EmptyBlock { name: Text }

// An owner is a position in `blocks`. A cell has room for just one, so it's never counted twice.
pub type Layout {
  pub readonly grid: Grid,
  pub readonly blocks: List<Block>,
  pub readonly owners_by_row: List<List<Size?>>,
}

pub fn Layout.new(grid: Grid, blocks: [Block]) -> Layout {
  owners_by_row = parallel.filled_by(grid.rows, row => {
    owners_in_row(grid, blocks, grid.northwest.y - grid.cell_size * row)
  })

  var has_cell = List.filled(blocks.size, false)
  for owners in owners_by_row {
    for owner in owners {
      if owner is some(number) { has_cell[number] = true }
    }
  }

  if has_cell.find(false) is some(number) { fail EmptyBlock { name: blocks[number].name } }
  Layout { grid, blocks, owners_by_row }
}

pub fn Layout.owner(self, index: Int) -> Size? {
  require 0 <= index < @grid.cell_count()

  @owners_by_row[index / @grid.columns][index % @grid.columns]
}

// An outline is cut once for the whole row, which is far quicker than asking it about each cell.
fn owners_in_row(grid: Grid, blocks: [Block], y: Offset) -> List<Size?> {
  var owners = List<Size?>.filled(grid.columns, none)
  for number, block in blocks {
    cuts = block.outline.crossings(y).map(x => columns_west_of(grid, x))
    fill_between(edit owners, cuts.sorted(), number)
  }

  owners
}

// An outline may reach beyond the first center or the last.
fn columns_west_of(grid: Grid, x: Int) -> Int {
  (x - grid.northwest.x.units).ceil_div(grid.cell_size.units).clamp(0, grid.columns)
}

// Gives `number` each free cell that has an odd number of cuts after it.
fn fill_between(edit owners: [Size?], cuts: [Int], number: Size) {
  var start = 0
  for passed, end in cuts {
    if (cuts.size - passed) % 2 == 1 {
      for column in start..end {
        if owners[column] is none { owners[column] = number }
      }
    }

    start = end
  }
}

pub fn EmptyBlock.message(self) -> Text {
  """
    block "{@name}" gets no cell: its outline holds no cell's center, or only those of earlier blocks.
    Use a smaller --cell, or check its corners and its place in the file.
    """
}
