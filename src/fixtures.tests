// Values that the tests of several modules start from.
import ./geometry { Distance, Length, Point }
import ./grid { Bounds, Grid }
import ./model { Model }
import ./neighbors { Search }
import ./plan { Plan }
import ./region { Region }
import ./samples { Sample }
import ./survey { Survey }
import ./variogram { Parameters, Shape, Variogram }

pub fn point(x: Int, y: Int) -> Point { Point { x: Length(x), y: Length(y) } }

pub fn isotropic(shape: Shape) -> Parameters {
  Parameters { shape, sill: 10.0, nugget: 0.0, range: 100, minor_range: 100, azimuth: 0.0 }
}

// The samples are named S0, S1 and so on.
pub fn survey_of(readings: [(Point, F64)]) -> Survey {
  Survey(List.filled_by(readings.size, i => {
    Sample { name: "S{i}", line: i + 2, at: readings[i].0, reading: readings[i].1 }
  }))
}

// A square of `side` by `side` samples, from the origin.
pub fn lattice(side: Int, spacing: Int) -> Survey {
  survey_of(List.filled_by(side * side, i => {
    (point(i % side * spacing, i / side * spacing), F64(20 + i % 7))
  }))
}

// The rectangle from the origin to (east, north).
pub fn up_to(east: Int, north: Int) -> Region {
  :rectangle(Bounds.around([point(0, 0), point(east, north)]))
}

// By default, a cell uses every sample within 99 of it.
pub fn plan_of(
  survey: Survey,
  parameters: Parameters = isotropic(:spherical),
  search: Search = Search { radius: 99, fewest: 1, most: 99 },
  target: F64 = 25.0,
  cell_size: Distance = 10,
  region: Region = :around_samples,
) -> Plan {
  grid = Grid.covering(region.bounds(survey.samples), cell_size)
  Plan(Model(survey, Variogram(parameters)), search, grid, target, region.layout(grid))
}

// Reads a number as it would be read from the file or from --target.
pub fn written(digits: Int, exponent: Int) -> F64 {
  "{digits}e{exponent}".to_float() else panic("it's a number")
}
