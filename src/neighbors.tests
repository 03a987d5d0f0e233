import ./fixtures { isotropic, lattice, point, survey_of }
import ./geometry { Length }
import ./variogram { Parameters, Variogram }

type Step = Int where 0 <= it <= 30
type Few = Int where 1 <= it <= 20

fn places(model: Model, search: Search, cell: Point) -> List<Point> {
  find(model, search, cell).map(neighbor => neighbor.at)
}

fn squared_distance(a: Point, b: Point) -> Int {
  (a.x - b.x).to_int(:down).pow(2) + (a.y - b.y).to_int(:down).pow(2)
}

test "finds the nearest samples within the radius" (x: Step, y: Step, radius: Few, most: Few) {
  model = Model(lattice(7, 5), Variogram(isotropic(:spherical)))
  cell = point(x, y)
  distances = model.survey.samples.map(sample => squared_distance(cell, sample.at)).sorted()
  found = places(model, Search { radius: Length(radius), fewest: 1, most }, cell)
  expect found.map(at => squared_distance(cell, at))
    == distances.filter(distance => distance <= radius * radius).first_items(most)
  expect Set.of(found).size == found.size
}

test "the search follows the anisotropy, and includes its edge" {
  survey = survey_of(
    [point(0, 11), point(0, 10), point(30, 0), point(-40, 0), point(41, 0)].map(at => (at, 1.0))
  )
  model =
    Model(survey, Variogram(Parameters { ..isotropic(:spherical), minor_range: 25, azimuth: 90.0 }))
  found = places(model, Search { radius: 40, fewest: 1, most: 9 }, point(0, 0))
  expect found[0] == point(30, 0)
  expect Set.of(found) == Set.of([point(30, 0), point(0, 10), point(-40, 0)])
}

test "a tie is broken the same way, whatever the order of the samples" {
  pair = [(point(-5, 0), 1.0), (point(5, 0), 2.0)]
  survey = survey_of(if each(true, false) { pair.reversed() } else { copy pair[..] })
  model = Model(survey, Variogram(isotropic(:spherical)))
  expect places(model, Search { radius: 9, fewest: 1, most: 1 }, point(0, 0)) == [point(-5, 0)]
}
