import ./fixtures { point }

fn outline_of(corners: [(Int, Int)]) -> Outline { Outline(corners.map(((x, y)) => point(x, y))) }

// Returns the verdicts for every starting corner, in both directions, with the axes either way.
fn verdicts(corners: [(Int, Int)]) -> List<Text> {
  var found = List<Text>()
  for start in 0..corners.size {
    turned = corners[start..] + corners[..start]
    for order in [turned, turned.reversed(), turned.map(((x, y)) => (y, x))] {
      found.push_unique(verdict(order))
    }
  }

  found
}

fn verdict(corners: [(Int, Int)]) -> Text {
  _ = outline_of(corners) catch flaw { return flaw.name }
  "fine"
}

test "a corner that repeats the one before is ignored, as is a last that repeats the first" {
  expect outline_of([(0, 0), (0, 0), (4, 0), (0, 4), (0, 4), (0, 4), (0, 0), (0, 0)]).corners
    == [point(0, 0), point(4, 0), point(0, 4)]
}

test "repeats don't count toward the three corners" {
  expect verdicts([(1, 1)]) == ["too_few_corners"]
  expect verdicts([(1, 1), (1, 1), (1, 1)]) == ["too_few_corners"]
  expect verdicts([(0, 0), (4, 0), (4, 0), (0, 0)]) == ["too_few_corners"]
}

test "an outline may be concave, have a corner on a straight side, or have two sides in line" {
  expect verdicts([(0, 0), (2, 1), (4, 0), (2, 4)]) == ["fine"]
  expect verdicts([(0, 0), (2, 0), (4, 0), (0, 4)]) == ["fine"]
  expect verdicts([(0, 0), (1, 0), (1, 1), (2, 1), (2, 0), (3, 0), (3, 2), (0, 2)]) == ["fine"]
}

test "an outline can't cross itself, between corners or at one" {
  expect verdicts([(0, 0), (4, 4), (4, 0), (0, 4)]) == ["meets_itself"]
  expect verdicts([(0, 0), (2, 2), (4, 4), (4, 0), (0, 4)]) == ["meets_itself"]
}

test "a corner can't touch another side, or another corner" {
  expect verdicts([(0, 0), (4, 0), (4, 4), (2, 0), (0, 4)]) == ["meets_itself"]
  expect verdicts([(0, 0), (2, 2), (4, 0), (4, 4), (2, 2), (0, 4)]) == ["meets_itself"]
}

test "an outline can't double back along itself" {
  expect verdicts([(0, 0), (2, 1), (4, 2)]) == ["meets_itself"]
  expect verdicts([(0, 0), (6, 0), (4, 0), (0, 4)]) == ["meets_itself"]
}

test "a corner that misses a side by a millionth doesn't touch it, however long the side" {
  far = 1_000_000_000
  (a, b, c, d) = (point(-far, -far), point(far, far), point(0, far), point(-far, 0))
  expect Outline([a, b, c, Point { x: 0, y: 0.000001 }, d]).corners.size == 5
  expect Outline([a, b, c, point(0, 0), d]) fails :meets_itself
}
