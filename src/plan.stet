// Decides what each cell of the map gets: an estimate, or the reason for having none.
import parallel
import ./area { Area, surround }
import ./geometry { Point }
import ./grid { Grid }
import ./kriging { Prediction }
import ./layout { Layout }
import ./model { Model }
import ./neighbors { Search, is_nearby }
import ./samples { Amount, Sample }

pub type Cell = estimated(Prediction) | unsupported(Reason) | outside_blocks
pub type Reason = outside_sampled_area | too_few_neighbors

pub type Plan {
  pub readonly samples: List<Sample>,
  pub readonly grid: Grid,
  pub readonly target: Amount,
  pub readonly layout: Layout?,
  pub readonly cells: List<Cell>,
}
  claim @cells.size == @grid.columns * @grid.rows
  claim if @layout is some(blocks) { blocks.grid == @grid }
  claim every index, cell in @cells { (cell is :outside_blocks) == not is_mapped(@layout, index) }

// Without a layout of blocks, the whole grid is mapped.
pub fn Plan.new(
  model: Model,
  search: Search,
  grid: Grid,
  target: Amount,
  take layout: Layout? = none,
) -> Plan {
  require if layout is some(blocks) { blocks.grid == grid }
  claim if succeeds {
    identical(result.samples, model.survey.samples)
      and result.grid == grid
      and identical(result.target, target)
      and identical(result.layout, layout)
  }

  claim if succeeds { result.follows(model, search) }

  // The plan only fails if kriging does, at a cell that should have had an estimate.
  claim if fails {
    any index in 0..grid.columns * grid.rows {
      is_mapped(layout, index) and cannot_be_kriged(model, search, grid.center(index))
    }
  }

  planner = Planner(model, search)
  cells = parallel.filled_by(grid.cell_count(), index => {
    if is_mapped(layout, index) { planner.decide(grid.center(index)) } else { Cell.outside_blocks }
  })

  Plan { samples: model.survey.samples, grid, target, layout, cells }
}

fn is_mapped(layout: Layout?, index: Int) -> Bool {
  if layout is some(blocks) { blocks.owner(index) is not none } else { true }
}

// Every cell is the right one for its own center. Blocks only decide whether it's mapped.
pub spec fn Plan.follows(self, model: Model, search: Search) -> Bool {
  every index, cell in @cells {
    if is_mapped(@layout, index) {
      is_right(cell, model, search, @grid.center(index))
    } else {
      cell is :outside_blocks
    }
  }
}

spec fn is_right(cell: Cell, model: Model, search: Search, center: Point) -> Bool {
  match cell {
    :outside_blocks => false
    :unsupported(:outside_sampled_area) => not is_in_sampled_area(model, center)
    :unsupported(:too_few_neighbors) =>
      is_in_sampled_area(model, center) and not is_supported(model, search, center)
    :estimated(prediction) => is_supported(model, search, center)
      and kriging.predict(
        model.variogram,
        neighbors.find(model, search, center),
        center,
      ) returns kriged
      and identical(prediction, kriged)
  }
}

spec fn cannot_be_kriged(model: Model, search: Search, center: Point) -> Bool {
  is_supported(model, search, center)
    and kriging.predict(model.variogram, neighbors.find(model, search, center), center) fails _
}

// Only these points get estimates, so nothing is extrapolated: whichever way you face from one,
// some sample is at least as far that way.
spec fn is_in_sampled_area(model: Model, point: Point) -> Bool {
  surround(model.survey.samples.map(sample => sample.at), point)
}

spec fn is_supported(model: Model, search: Search, center: Point) -> Bool {
  is_in_sampled_area(model, center)
    and model.survey.samples.count(sample => is_nearby(model, search, center, sample.at))
      >= search.fewest
}

pub fn Plan.shortfall(self, prediction: Prediction) -> F64 {
  // Nobody is told to fertilize soil that has enough, and soil that's short is never passed over.
  claim (result > 0.0) == (prediction.estimate < @target)
  claim result == if result > 0.0 { @target - prediction.estimate } else { 0.0 }

  if prediction.estimate < @target { @target - prediction.estimate } else { 0.0 }
}

type Planner { model: Model, search: Search, area: Area }
  claim every corner in @area.corners {
    any sample in @model.survey.samples { sample.at == corner }
  }

  claim every point: Point { @area.covers(point) == is_in_sampled_area(@model, point) }

fn Planner.new(model: Model, search: Search) -> Planner {
  Planner { model, search, area: Area.around(model.survey.samples.map(sample => sample.at)) }
}

fn Planner.decide(self, center: Point) -> Cell {
  claim if succeeds {
    is_right(result, @model, @search, center)
  } else {
    cannot_be_kriged(@model, @search, center)
  }

  if not @area.covers(center) { return :unsupported(:outside_sampled_area) }
  nearest = neighbors.find(@model, @search, center)
  if nearest.size < @search.fewest { return :unsupported(:too_few_neighbors) }
  :estimated(kriging.predict(@model.variogram, nearest, center))
}
