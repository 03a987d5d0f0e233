// Chooses the samples that a cell is estimated from.
import ./geometry { Distance, Point }
import ./model { Model }
import ./samples { Amount, Sample }
import ./variogram { Variogram }

pub type Count = Int where it >= 1, "has to be at least 1"

// The search covers an ellipse with the variogram's proportions, which reaches `radius` along its
// azimuth. A cell needs `fewest` samples in it, and uses the nearest `most`.
pub data Search { radius: Distance, fewest: Count, most: Count } where fewest <= most

pub data Neighbor { at: Point, reading: Amount, lag_squared: F64 }

// Keeps rounding from dropping a sample that's right on the ellipse, as happens when samples are
// taken on a lattice.
const edge_allowance = 1e-12

pub fn is_nearby(model: Model, search: Search, cell: Point, sample: Point) -> Bool {
  reach = F64(search.radius) / F64(model.variogram.parameters.range)
  model.variogram.lag_squared(cell, sample) <= reach * reach * (1.0 + edge_allowance)
}

// Returns the nearest first.
pub fn find(model: Model, search: Search, cell: Point) -> List<Neighbor> {
  claim result.size == min(
    search.most,
    model.survey.samples.count(sample => is_nearby(model, search, cell, sample.at)),
  )

  // Each neighbor is a nearby sample, with its own reading, and none is used twice.
  claim every neighbor in result {
    is_nearby(model, search, cell, neighbor.at) and is_among(model.survey.samples, neighbor)
  }

  claim are_distinct(result)

  var nearest = List<Neighbor>()
  for index, sample in model.survey.samples {
    invariant every neighbor in nearest {
      is_nearby(model, search, cell, neighbor.at)
        and is_among(model.survey.samples[..index], neighbor)
    }

    invariant are_distinct(nearest)

    if not is_nearby(model, search, cell, sample.at) { continue }
    lag_squared = model.variogram.lag_squared(cell, sample.at)
    offer(
      edit nearest,
      Neighbor { at: sample.at, reading: sample.reading, lag_squared },
      search.most,
      (a, b) => comes_before(model.variogram, cell, a, b),
    )
  }

  nearest
}

spec fn is_among(samples: [Sample], neighbor: Neighbor) -> Bool {
  any sample in samples {
    sample.at == neighbor.at and identical(sample.reading, neighbor.reading)
  }
}

spec fn are_distinct(neighbors: [Neighbor]) -> Bool {
  every i in 0..neighbors.size {
    every j in 0..i { neighbors[j].at != neighbors[i].at }
  }
}

fn offer(
  edit nearest: List<Neighbor>,
  candidate: Neighbor,
  most: Count,
  is_before: fn(Neighbor, Neighbor) -> Bool,
) {
  require nearest.size <= most
  claim nearest.size == min(most, old nearest.size + 1)

  if nearest.size == most {
    if not is_before(candidate, nearest[most - 1]) { return }
    _ = nearest.pop()
  }

  nearest.insert(nearest.partition_point(other => is_before(other, candidate)), candidate)
}

// The nearer comes first, then the western and then the southern, so that the order of the file's
// rows can't change the map.
inline fn comes_before(variogram: Variogram, cell: Point, a: Neighbor, b: Neighbor) -> Bool {
  // The exact comparison would agree with these two, but is much slower.
  if variogram.is_surely_less(b.lag_squared, a.lag_squared) { return false }
  if variogram.is_surely_less(a.lag_squared, b.lag_squared) { return true }

  (variogram.ellipse.compare(cell, a.at, b.at), a.at.x, a.at.y) < (0, b.at.x, b.at.y)
}
