import random

test "solves a positive definite system" (seed: u32, extra_rows: u8) {
  size = Int(extra_rows) % 20 + 1
  var rng = random.new(seed)

  // The dot products of any vectors, with 1 added on the diagonal, are positive definite.
  vectors = List.filled_by(size, _ => List.filled_by(size, _ => rng.normal()))
  matrix = List.filled_by(size, i => {
    List.filled_by(size, j => math.dot(vectors[i], vectors[j]) + if i == j { 1.0 } else { 0.0 })
  })

  answer = List.filled_by(size, _ => rng.normal())
  found = factor(size, (i, j) => matrix[i][j]).solve(matrix.map(row => math.dot(row, answer)))
  for i in 0..size { expect found[i].is_near(answer[i], 1e-10) }
}

test "names the first row that isn't positive definite" {
  // Each pair of these rows is fine, but all three have an eigenvalue of -0.8.
  indefinite = [[1.0, 0.9, 0.9], [0.9, 1.0, -0.9], [0.9, -0.9, 1.0]]
  expect factor(3, (i, j) => indefinite[i][j]) fails NotPositiveDefinite { row: 2 }
  expect factor(3, (_, _) => 1.0) fails NotPositiveDefinite { row: 1 }
  expect factor(1, (_, _) => F64.nan()) fails NotPositiveDefinite { row: 0 }
}

// Correlations that fall off with distance, down to every size that a float can have. Some places
// are so close together that the matrix is barely positive definite, or isn't.
fn fading_matrix(edit rng: random.Rng) -> List<List<F64>> {
  (power, width) = (rng.between(1, 2), F64(10).pow(3.3 * rng.float()))
  var places = List.filled_by(rng.between(2, 25), _ => (width * rng.float(), 9.0 * rng.float()))
  for _ in 0..rng.below(3) {
    (x, y) = places[rng.below(places.size)]
    places.push((x, y + F64(10).pow(-10.0 * rng.float())))
  }

  rng.shuffle(edit places)
  places.map(a => places.map(b => {
    if a == b { 1.0 - 1e-9 } else { (-(a.0 - b.0).hypot(a.1 - b.1).powi(power)).exp() }
  }))
}

test "no two numbers that a factor works with have a subnormal product" (seed: u32) {
  var rng = random.new(seed)
  matrix = fading_matrix(edit rng)
  lower = factor(matrix.size, (i, j) => matrix[i][j]) catch _ { return }
  for number in lower.entries + lower.solve(matrix[rng.below(matrix.size)]) {
    expect number == 0.0 or number * number >= F64.smallest_normal()
  }
}

// The textbook method, which keeps every number. It stops before a row that has no positive pivot.
fn plain_factor(matrix: [List<F64>]) -> List<List<F64>> {
  var rows = List<List<F64>>()
  for i, given in matrix {
    var row = List<F64>()
    for j in 0..i {
      row.push((given[j] - math.dot(rows[j][..j], row)) / rows[j][j])
    }

    pivot = given[i] - math.dot(row, row)
    if pivot <= 0.0 { break }
    rows.push(row + [pivot.sqrt()])
  }

  rows
}

test "the verdict and every pivot are exactly the textbook method's" (seed: u32) {
  var rng = random.new(seed)
  matrix = fading_matrix(edit rng)
  plain = plain_factor(matrix)
  lower = factor(plain.size, (i, j) => matrix[i][j])
  for i, row in plain { expect lower.row(i)[i] == row[i] }

  if plain.size < matrix.size {
    expect factor(matrix.size, (i, j) => matrix[i][j]) fails NotPositiveDefinite { row: plain.size }
  }
}
