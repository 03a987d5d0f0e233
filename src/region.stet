// The ground that's to be mapped.
import ./blocks { Block }
import ./grid { Bounds, Grid }
import ./layout { Layout }
import ./samples { Sample }

pub type Region = around_samples | rectangle(Bounds) | blocks(List<Block>)

// The option to name in advice about mapping other ground.
pub fn Region.option(self) -> Str {
  match self {
    :around_samples | :rectangle(_) => "--bounds"
    :blocks(_) => "--blocks"
  }
}

pub fn Region.bounds(self, sampled: [Sample]) -> Bounds {
  claim match self {
    :around_samples => result == Bounds.around(sampled.map(sample => sample.at))
    :rectangle(given) => result == given
    :blocks(outlined) => result == Bounds.around(outlined.flat_map(block => block.outline.corners))
  }

  // No block is cut short.
  claim if self is :blocks(outlined) {
    every block in outlined {
      every corner in block.outline.corners {
        result.west <= corner.x <= result.east and result.south <= corner.y <= result.north
      }
    }
  }

  match self {
    :around_samples => Bounds.around(sampled.map(sample => sample.at))
    :rectangle(given) => given
    :blocks(outlined) => Bounds.around(outlined.flat_map(block => block.outline.corners))
  }
}

// Only blocks need laying out. Any other region takes in the whole grid.
pub fn Region.layout(self, grid: Grid) -> Layout? {
  :blocks(outlined) = self else return none
  Layout(grid, outlined)
}
