import big { Integer }
import random
import ./fixtures { isotropic, lattice, point, survey_of }
import ./geometry { Length }
import ./variogram { Azimuth, Parameters, Variogram }

type Step = Int where 0 <= it <= 30
type Few = Int where 1 <= it <= 20

fn places(model: Model, search: Search, cell: Point) -> List<Point> {
  find(model, search, cell).map(neighbor => neighbor.at)
}

fn squared_distance(a: Point, b: Point) -> Int {
  (a.x - b.x).to_int(:down).pow(2) + (a.y - b.y).to_int(:down).pow(2)
}

test "finds the nearest samples within the radius" (x: Step, y: Step, radius: Few, most: Few) {
  model = Model(lattice(7, 5), Variogram(isotropic(:spherical)))
  cell = point(x, y)
  distances = model.survey.samples.map(sample => squared_distance(cell, sample.at)).sorted()
  found = places(model, Search { radius: Length(radius), fewest: 1, most }, cell)
  expect found.map(at => squared_distance(cell, at))
    == distances.filter(distance => distance <= radius * radius).first_items(most)
  expect Set.of(found).size == found.size
}

test "the search follows the anisotropy, and includes its edge" {
  survey = survey_of(
    [point(0, 11), point(0, 10), point(30, 0), point(-40, 0), point(41, 0)].map(at => (at, 1.0))
  )
  model =
    Model(survey, Variogram(Parameters { ..isotropic(:spherical), minor_range: 25, azimuth: 90.0 }))
  found = places(model, Search { radius: 40, fewest: 1, most: 9 }, point(0, 0))
  expect found[0] == point(30, 0)
  expect Set.of(found) == Set.of([point(30, 0), point(0, 10), point(-40, 0)])
}

test "a tie is broken the same way, whatever the order of the samples" {
  pair = [(point(-5, 0), 1.0), (point(5, 0), 2.0)]
  survey = survey_of(if each(true, false) { pair.reversed() } else { copy pair[..] })
  model = Model(survey, Variogram(isotropic(:spherical)))
  expect places(model, Search { radius: 9, fewest: 1, most: 1 }, point(0, 0)) == [point(-5, 0)]
}

// These make the survey, and the ranges, anything from millionths of a unit to the largest allowed.
type Spacing = Int where 1 <= it <= 100_000_000_000_000
type Proportion = Int where 1 <= it <= 5
type Nudge = Int where -1 <= it <= 1
type EighthTurns = Int where -8 <= it <= 8

const origin = Point { x: 0, y: 0 }

// An 11 by 11 lattice around the origin, and a copy of it that's moved by up to a millionth.
fn ties_and_near_ties(spacing: Spacing, nudge: (Nudge, Nudge)) -> List<Point> {
  var points = Set<Point>()
  for (east, north) in [(0, 0), nudge] {
    for x in -5..=5 {
      for y in -5..=5 {
        points.add(Point {
          x: Length.units(x * spacing + east),
          y: Length.units(y * spacing + north),
        })
      }
    }
  }

  points.keys()
}

// With a pure nugget, any survey is accepted.
fn model_of(points: [Point], range: Distance, minor_range: Distance, azimuth: Azimuth) -> Model {
  parameters = Parameters { ..isotropic(:spherical), nugget: 10.0, range, minor_range, azimuth }
  Model(survey_of(points.map(at => (at, 1.0))), Variogram(parameters))
}

fn widest_search(most: Count) -> Search { Search { radius: 1_000_000_000, fewest: 1, most } }

// What a cell at the origin should use, if the azimuth is `turns` times 45 degrees.
fn expected_places(model: Model, search: Search, turns: Int) -> List<Point> {
  compass = [(0, 1), (1, 1), (1, 0), (1, -1), (0, -1), (-1, -1), (-1, 0), (-1, 1)]
  (east, north) = compass[turns.floor_mod(8)]
  Parameters { range, minor_range, .. } = model.variogram.parameters
  var ranked = model.survey.samples
    .filter(sample => is_nearby(model, search, origin, sample.at))
    .map(sample => {
      (x, y) = (sample.at.x.units, sample.at.y.units)
      along = Integer.from_int(x * east + y * north).mul_int(minor_range.units)
      across = Integer.from_int(x * north - y * east).mul_int(range.units)
      (along.pow(2).add(across.pow(2)), sample.at)
    })

  ranked.sort_with((a, b) => (a.0.compare(b.0), a.1.x, a.1.y) < (0, b.1.x, b.1.y))
  ranked.first_items(search.most).map(((_, at)) => at)
}

test "at a multiple of 45 degrees, the nearer comes first, then the western, then the southern" (
  spacing: Spacing,
  nudge: (Nudge, Nudge),
  turns: EighthTurns,
  ranges: (Proportion, Proportion),
  range_unit: Spacing,
  most: u8,
) {
  range = Length.units(max(ranges.0, ranges.1) * range_unit)
  minor_range = Length.units(min(ranges.0, ranges.1) * range_unit)
  model = model_of(ties_and_near_ties(spacing, nudge), range, minor_range, F64(turns * 45))
  search = widest_search(Int(most) + 1)
  expect places(model, search, origin) == expected_places(model, search, turns)
}

test "with equal ranges, that order holds at any azimuth" (
  spacing: Spacing,
  nudge: (Nudge, Nudge),
  azimuth: Azimuth,
  range: Distance,
  most: u8,
) {
  model = model_of(ties_and_near_ties(spacing, nudge), range, range, azimuth)
  search = widest_search(Int(most) + 1)
  expect places(model, search, origin) == expected_places(model, search, 0)
}

test "of two opposite samples, the western or southern comes first with any variogram" (
  spacing: Spacing,
  parameters: Parameters,
) {
  Parameters { range, minor_range, azimuth, .. } = parameters
  model = model_of(ties_and_near_ties(spacing, (0, 0)), range, minor_range, azimuth)
  found = places(model, widest_search(999), origin)
  for index, at in found {
    if (at.x, at.y) > (0, 0) { expect found[..index].has(Point { x: -at.x, y: -at.y }) }
  }
}

test "the order of the samples never changes a cell's neighbors, or their order" (
  spacing: Spacing,
  nudge: (Nudge, Nudge),
  parameters: Parameters,
  most: u8,
  seed: u64,
) {
  Parameters { range, minor_range, azimuth, .. } = parameters
  search = widest_search(Int(most) + 1)
  var points = ties_and_near_ties(spacing, nudge), rng = random.new(seed)
  before = places(model_of(points, range, minor_range, azimuth), search, origin)
  rng.shuffle(edit points)
  expect places(model_of(points, range, minor_range, azimuth), search, origin) == before
}

// A whole number with up to 14 digits, where short ones are as likely as long ones.
type Scale { digits: Int, leading: Int } where 0 <= digits <= 13 and 1 <= leading <= 99

fn Scale.value(self) -> Int { max(@leading * 10.pow(@digits) / 10, 1) }

// The claims on the search call `is_nearby`, and so would share any mistake in it.
test "a sample on the search's edge is nearby, and one just beyond it isn't" (
  scales: (Scale, Scale),
  range_factor: Proportion,
) {
  // The ellipse reaches 5 * long along the azimuth, and 5 * short across it.
  (long, short) = (max(scales.0.value(), scales.1.value()), min(scales.0.value(), scales.1.value()))
  search = Search { radius: Length.units(5 * long), fewest: 1, most: 1 }
  (range, minor_range) = (Length.units(long * range_factor), Length.units(short * range_factor))
  for quarters in -4..=4 {
    model = model_of([origin], range, minor_range, F64(quarters * 90))
    (east, north) = [(0, 1), (1, 0), (0, -1), (-1, 0)][quarters.floor_mod(4)]
    for (a, b) in [(5, 0), (4, 3), (3, 4), (0, 5), (-3, 4), (-4, 3), (-5, 0)] {
      // The step outward is a millionth of a unit, or 1e-11 of the way if that's more.
      for beyond in [0, 1] {
        along = a * long + beyond * (a * long / 100_000_000_000 + a.sign())
        across = b * short + beyond * (b * short / 100_000_000_000 + b.sign())
        sample = Point {
          x: Length.units(along * east + across * north),
          y: Length.units(along * north - across * east),
        }

        expect is_nearby(model, search, origin, sample) == (beyond == 0)
      }
    }
  }
}

test "the allowance beyond the search's edge is a trillionth of the squared radius" {
  model = model_of([origin], 100, 100, 0.0)
  search = Search { radius: 100, fewest: 1, most: 1 }
  expect is_nearby(model, search, origin, Point { x: 100, y: 0.0001 })
  expect not is_nearby(model, search, origin, Point { x: 100, y: 0.000101 })
}
