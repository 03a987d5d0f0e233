// Chooses the samples that a cell is estimated from.
import ./ellipse { Ellipse, edge_parts }
import ./geometry { Distance, Point }
import ./model { Model }
import ./samples { Amount, Sample }
import ./variogram { Variogram }

pub type Count = Int where it >= 1, "has to be at least 1"

// The search covers an ellipse with the variogram's proportions, which reaches `radius` along its
// azimuth. A cell needs `fewest` samples in it, and uses the nearest `most`.
pub data Search { radius: Distance, fewest: Count, most: Count } where fewest <= most

pub data Neighbor { at: Point, reading: Amount, lag_squared: F64 }

pub fn is_nearby(model: Model, search: Search, cell: Point, sample: Point) -> Bool {
  variogram = model.variogram
  reach = F64(search.radius) / F64(variogram.parameters.range)
  edge = reach * reach * (1.0 + 1.0 / F64(edge_parts))
  lag_squared = variogram.lag_squared(cell, sample)

  // The exact test would agree with these two, but is much slower.
  if variogram.is_surely_less(edge, lag_squared) { return false }
  if variogram.is_surely_less(lag_squared, edge) { return true }

  variogram.ellipse.contains(cell, search.radius, sample)
}

// Returns the nearest first.
pub fn find(model: Model, search: Search, cell: Point) -> List<Neighbor> {
  claim result.size == min(
    search.most,
    model.survey.samples.count(sample => is_nearby(model, search, cell, sample.at)),
  )

  // Each neighbor is a nearby sample, with its own reading, and none is used twice.
  claim every neighbor in result {
    is_nearby(model, search, cell, neighbor.at) and is_among(model.survey.samples, neighbor)
  }

  claim are_distinct(result)

  // They're in order of nearness, and no sample that's left out should have had a place.
  spec ellipse = model.variogram.ellipse
  claim if is_rounding_bounded(model, cell) {
    is_ranked(ellipse, cell, result) and every sample in model.survey.samples {
      if is_nearby(model, search, cell, sample.at) {
        is_used_or_outranked(ellipse, cell, result, search.most, sample.at)
      }
    }
  }

  var nearest = List<Neighbor>()
  for index, sample in model.survey.samples {
    invariant nearest.size == min(
      search.most,
      model.survey.samples[..index].count(seen => is_nearby(model, search, cell, seen.at)),
    )
    invariant every neighbor in nearest {
      is_nearby(model, search, cell, neighbor.at)
        and is_among(model.survey.samples[..index], neighbor)
        and identical(neighbor.lag_squared, model.variogram.lag_squared(cell, neighbor.at))
    }

    invariant are_distinct(nearest)
    invariant if is_rounding_bounded(model, cell) {
      is_ranked(ellipse, cell, nearest) and every seen in model.survey.samples[..index] {
        if is_nearby(model, search, cell, seen.at) {
          is_used_or_outranked(ellipse, cell, nearest, search.most, seen.at)
        }
      }
    }

    if not is_nearby(model, search, cell, sample.at) { continue }
    lag_squared = model.variogram.lag_squared(cell, sample.at)
    candidate = Neighbor { at: sample.at, reading: sample.reading, lag_squared }
    prove every other in nearest { other.at != candidate.at }
    prove if is_rounding_bounded(model, cell) {
      every other in nearest { floats_agree(model.variogram, cell, other, candidate) }
    }

    offer(edit nearest, candidate, search.most, model.variogram, cell)
  }

  nearest
}

spec fn is_among(samples: [Sample], neighbor: Neighbor) -> Bool {
  any sample in samples {
    sample.at == neighbor.at and identical(sample.reading, neighbor.reading)
  }
}

spec fn are_distinct(neighbors: [Neighbor]) -> Bool {
  every i in 0..neighbors.size {
    every j in 0..i { neighbors[j].at != neighbors[i].at }
  }
}

// The nearer point outranks the other, or else the western, or else the southern.
spec fn outranks(ellipse: Ellipse, cell: Point, a: Point, b: Point) -> Bool {
  (from_a, from_b) = (ellipse.remoteness(cell, a), ellipse.remoteness(cell, b))
  if from_a != from_b { from_a < from_b } else if a.x != b.x { a.x < b.x } else { a.y < b.y }
}

spec fn is_ranked(ellipse: Ellipse, cell: Point, neighbors: [Neighbor]) -> Bool {
  every i in 0..neighbors.size {
    every j in 0..i { outranks(ellipse, cell, neighbors[j].at, neighbors[i].at) }
  }
}

// The point is a neighbor, or there are already `most` of them and they all outrank it.
spec fn is_used_or_outranked(
  ellipse: Ellipse,
  cell: Point,
  neighbors: [Neighbor],
  most: Int,
  at: Point,
) -> Bool {
  any neighbor in neighbors { neighbor.at == at }
    or neighbors.size == most
      and every neighbor in neighbors { outranks(ellipse, cell, neighbor.at, at) }
}

// Where floats say that one sample is surely nearer than another, it really is. That rests on the
// accuracy of sines and cosines, so it isn't proved. ellipse.tests tries it.
spec fn is_rounding_bounded(model: Model, cell: Point) -> Bool {
  variogram = model.variogram
  every a in model.survey.samples {
    every b in model.survey.samples {
      if variogram.is_surely_less(
        variogram.lag_squared(cell, a.at),
        variogram.lag_squared(cell, b.at),
      ) {
        variogram.ellipse.remoteness(cell, a.at) < variogram.ellipse.remoteness(cell, b.at)
      }
    }
  }
}

fn offer(
  edit nearest: List<Neighbor>,
  candidate: Neighbor,
  most: Count,
  variogram: Variogram,
  cell: Point,
) {
  require nearest.size <= most
  proved require every other in nearest { other.at != candidate.at }
  claim nearest.size == min(most, old nearest.size + 1)
  claim every kept in nearest {
    identical(kept, candidate) or any other in old nearest { identical(kept, other) }
  }

  claim if are_distinct(old nearest) { are_distinct(nearest) }

  spec ellipse = variogram.ellipse
  spec can_rank = is_ranked(ellipse, cell, old nearest)
    and every other in old nearest { floats_agree(variogram, cell, other, candidate) }
  claim if can_rank { is_ranked(ellipse, cell, nearest) }
  claim if can_rank {
    is_used_or_outranked(ellipse, cell, nearest, most, candidate.at)
  }

  claim every at: Point {
    if can_rank and is_used_or_outranked(ellipse, cell, old nearest, most, at) {
      is_used_or_outranked(ellipse, cell, nearest, most, at)
    }
  }

  if nearest.size == most {
    if not comes_before(variogram, cell, candidate, nearest[most - 1]) { return }
    _ = nearest.pop()
  }

  place = nearest.partition_point(other => comes_before(variogram, cell, other, candidate))

  // The binary search only tells of the two neighbors beside that place. The rest follow by order.
  prove if can_rank and place > 0 {
    outranks(ellipse, cell, nearest[place - 1].at, candidate.at)
  } by {
    // The floats agree with the exact order.
    prove floats_agree(variogram, cell, nearest[place - 1], candidate)

    // And the search put the candidate after this neighbor.
    prove comes_before(variogram, cell, nearest[place - 1], candidate)
  }

  prove if can_rank and place < nearest.size {
    outranks(ellipse, cell, candidate.at, nearest[place].at)
  } by {
    // The floats agree with the exact order.
    prove floats_agree(variogram, cell, nearest[place], candidate)

    // And the search put the candidate before this one.
    prove not comes_before(variogram, cell, nearest[place], candidate)
  }

  // The candidate goes after every sample that outranks it.
  prove if can_rank {
    every i in 0..place { outranks(ellipse, cell, nearest[i].at, candidate.at) }
  }

  // And it goes before every sample that it outranks.
  prove if can_rank {
    every i in place..nearest.size { outranks(ellipse, cell, candidate.at, nearest[i].at) }
  }

  nearest.insert(place, candidate)
}

// The nearer comes first, then the western and then the southern, so that the order of the file's
// rows can't change the map.
inline fn comes_before(variogram: Variogram, cell: Point, a: Neighbor, b: Neighbor) -> Bool {
  claim if floats_agree(variogram, cell, a, b) {
    result == outranks(variogram.ellipse, cell, a.at, b.at)
  }

  // The exact comparison would agree with these two, but is much slower.
  if variogram.is_surely_less(b.lag_squared, a.lag_squared) { return false }
  if variogram.is_surely_less(a.lag_squared, b.lag_squared) { return true }

  (variogram.ellipse.compare(cell, a.at, b.at), a.at.x, a.at.y) < (0, b.at.x, b.at.y)
}

// This is `is_rounding_bounded` for one pair.
spec fn floats_agree(variogram: Variogram, cell: Point, a: Neighbor, b: Neighbor) -> Bool {
  (from_a, from_b) =
    (variogram.ellipse.remoteness(cell, a.at), variogram.ellipse.remoteness(cell, b.at))
  (from_a < from_b or not variogram.is_surely_less(a.lag_squared, b.lag_squared))
    and (from_b < from_a or not variogram.is_surely_less(b.lag_squared, a.lag_squared))
}
