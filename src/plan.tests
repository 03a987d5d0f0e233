import ./fixtures { plan_of, point, survey_of }
import ./geometry { Distance, Length }
import ./model { Refusal }
import ./survey { Survey }
import ./variogram { Parameters }

// Draws a short cell as -, one that has enough as +, too few neighbors as ?, and outside as a dot.
fn sketch(survey: Survey, search: Search) -> Text {
  plan = plan_of(survey, search: search, target: 20.0)
  var text = ""
  for index, cell in plan.cells {
    if index > 0 and index % plan.grid.columns == 0 { text.add("/") }
    text.add(match cell {
      :estimated(prediction) => if plan.shortfall(prediction) > 0.0 { "-" } else { "+" }
      :unsupported(:too_few_neighbors) => "?"
      :unsupported(:outside_sampled_area) => "."
      :outside_blocks => "~"
    })
  }

  text
}

fn triangle() -> Survey {
  survey_of([(point(0, 0), 20.0), (point(40, 0), 31.0), (point(0, 40), 10.0)])
}

test "cells outside the samples get no estimate, however many are nearby" {
  expect sketch(triangle(), Search { radius: 100, fewest: 3, most: 9 })
    == "-..../--.../--+../-+++./+++++"
}

test "cells with too few samples nearby get no estimate, even on a sample" {
  expect sketch(triangle(), Search { radius: 30, fewest: 2, most: 9 })
    == "?..../-?.../--+../-?+?./?+++?"
}

test "a repeated sample isn't a second neighbor" {
  survey = survey_of([(point(0, 0), 5.0), (point(0, 0), 5.0)])
  expect sketch(survey, Search { radius: 30, fewest: 2, most: 9 }) == "?"
  expect sketch(survey, Search { radius: 30, fewest: 1, most: 9 }) == "-"
}

type Step = Int where 0 <= it <= 8

test "neither the order of the samples nor the origin changes the plan" (
  places: List<(Step, Step)>,
  shift: u16,
) {
  if places.is_empty() { return }
  readings = places.map(((x, y)) => (point(x * 5, y * 5), F64((x * 7 + y * y) % 40)))
  step = Length(Int(shift) * 1000)
  moved =
    readings.reversed().map(((at, reading)) => (Point { x: at.x + step, y: at.y - step }, reading))
  search = Search { radius: 25, fewest: 2, most: 4 }
  expect plan_of(survey_of(moved), search: search).cells
    == plan_of(survey_of(readings), search: search).cells
}

test "a shape that's valid in a plane gives a plan or a refusal, with any numbers" (
  places: List<(Step, Step, Amount)>,
  spacing: u32,
  parameters: Parameters,
  radius: Distance,
) {
  if places.is_empty() or not parameters.shape.is_valid_in_a_plane() { return }
  step = Length.units(Int(spacing) + 1)
  readings =
    Map.of(places, ((x, y, reading)) => (Point { x: step * 2 * x, y: step * 2 * y }, reading))
  survey = survey_of(readings.map((at, reading) => (at, F64(reading))))
  search = Search { radius, fewest: 1, most: 16 }
  plan = plan_of(survey, parameters, search, target: 1.0, cell_size: step) catch Refusal { .. } {
    return
  }

  for cell in plan.cells {
    // Using the nearest sample alone would do no worse than twice the sill.
    if cell is :estimated(prediction) { expect prediction.variance <= 2.000001 * parameters.sill }
  }
}
