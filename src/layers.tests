import random
import ./fixtures { isotropic, plan_of, point, survey_of, up_to }
import ./geometry { Point }
import ./neighbors { Search }
import ./variogram { Parameters, Shape }

// The cells are centered on (0, 10), (10, 10), (0, 0) and (10, 0), and each uses every sample.
fn four_cells(readings: [(Point, F64)], shape: Shape = :spherical) -> Plan {
  parameters = Parameters { ..isotropic(shape), nugget: 1.0 }
  search = Search { radius: 999, fewest: 1, most: 99 }
  plan_of(survey_of(readings), parameters, search, region: up_to(10, 10))
}

test "cells that mirror each other have one shade, in every map" (seed: u32, shape: Shape) {
  var rng = random.new(seed), readings = List<(Point, F64)>()
  unit = F64(10).powi(rng.between(-9, 9))
  for place in rng.sample(List.filled_by(900, n => n), rng.between(1, 4)) {
    (x, y, reading) = (1 + place % 30, 1 + place / 30, unit * (1.0 + rng.float()))
    for (east, north) in [(x, y), (-x, y), (x, -y), (-x, -y)] {
      readings.push((point(5 + east, 5 + north), reading))
    }
  }

  plan = four_cells(readings, shape)
  layer = Layer(plan, each(Quantity.all))
  for cell in plan.cells {
    expect layer.shade(plan, cell) == layer.shade(plan, plan.cells[0])
  }
}

test "a difference of two billionths still spans the bands, in any unit" {
  low = F64(10).powi(each(-9..=9))
  plan = four_cells([(point(0, 0), low), (point(10, 0), low * 1.000000002)])
  layer = Layer(plan, :estimate)
  expect plan.cells[2..].map(cell => layer.shade(plan, cell)) == [:band(0), :band(4)]
}

test "a legend gives each edge to within a twentieth of a band" (seed: u32) {
  var rng = random.new(seed)
  low = F64(10).pow(20.0 * rng.float() - 10.0)
  high = low * (1.0 + F64(10).pow(10.0 * rng.float() - 8.9))
  width = (high - low) / 5.0
  plan = four_cells([(point(0, 0), low), (point(10, 0), high)])
  legend = Layer(plan, :estimate).legend(plan)
  for band in 0..5 {
    (shade, meaning) = legend[band]
    [some(from), some(to)] =
      meaning.split_text(" to ").map(edge => edge.to_float()) else panic("a band has two edges")
    expect shade == :band(band)
    expect from.is_near(low + width * F64(band), width / 20.0)
    expect to.is_near(low + width * F64(band + 1), width / 20.0)
  }
}
