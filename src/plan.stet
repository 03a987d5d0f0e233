// Decides what each cell of the map gets: an estimate, or the reason for having none.
import parallel
import ./area { Area, lead, surround }
import ./geometry { Point }
import ./grid { Grid }
import ./kriging { Prediction }
import ./model { Model }
import ./neighbors { Search, is_nearby }
import ./samples { Amount, Sample }

pub type Cell = estimated(Prediction) | unsupported(Reason)
pub type Reason = outside_sampled_area | too_few_neighbors

pub type Plan {
  pub readonly samples: List<Sample>,
  pub readonly grid: Grid,
  pub readonly target: Amount,
  pub readonly cells: List<Cell>,
}

pub fn Plan.new(model: Model, search: Search, grid: Grid, target: Amount) -> Plan {
  planner = Planner(model, search)
  cells = parallel.filled_by(grid.cell_count(), index => planner.decide(grid.center(index)))
  Plan { samples: model.survey.samples, grid, target, cells }
}

pub fn Plan.shortfall(self, prediction: Prediction) -> F64 {
  // Nobody is told to fertilize soil that has enough, and soil that's short is never passed over.
  claim (result > 0.0) == (prediction.estimate < @target)
  claim result == if result > 0.0 { @target - prediction.estimate } else { 0.0 }

  if prediction.estimate < @target { @target - prediction.estimate } else { 0.0 }
}

type Planner { model: Model, search: Search, area: Area }
  claim every corner in @area.corners {
    any sample in @model.survey.samples { sample.at == corner }
  }

  claim every point: Point { @area.covers(point) == is_in_sampled_area(@model, point) }

spec fn is_in_sampled_area(model: Model, point: Point) -> Bool {
  surround(model.survey.samples.map(sample => sample.at), point)
}

fn Planner.new(model: Model, search: Search) -> Planner {
  Planner { model, search, area: Area.around(model.survey.samples.map(sample => sample.at)) }
}

fn Planner.decide(self, center: Point) -> Cell {
  spec is_inside = is_in_sampled_area(@model, center)
  spec nearby = @model.survey.samples.count(sample => is_nearby(@model, @search, center, sample.at))
  claim if not is_inside {
    succeeds and result is :unsupported(:outside_sampled_area)
  } else if nearby < @search.fewest {
    succeeds and result is :unsupported(:too_few_neighbors)
  } else {
    fails or result is :estimated(_)
  }

  // Nothing is extrapolated: whichever way you face, some sample is at least as far that way.
  claim every east: Int, north: Int {
    if succeeds and result is :estimated(_) {
      any sample in @model.survey.samples { lead(sample.at, center, east, north) >= 0 }
    }
  }

  if not @area.covers(center) { return :unsupported(:outside_sampled_area) }
  nearest = neighbors.find(@model, @search, center)
  if nearest.size < @search.fewest { return :unsupported(:too_few_neighbors) }
  :estimated(kriging.predict(@model.variogram, nearest, center))
}
