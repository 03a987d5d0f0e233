import random

test "solves a positive definite system" (seed: u32, extra_rows: u8) {
  size = Int(extra_rows) % 20 + 1
  var rng = random.new(seed)

  // The dot products of any vectors, with 1 added on the diagonal, are positive definite.
  vectors = List.filled_by(size, _ => List.filled_by(size, _ => rng.normal()))
  matrix = List.filled_by(size, i => {
    List.filled_by(size, j => math.dot(vectors[i], vectors[j]) + if i == j { 1.0 } else { 0.0 })
  })

  answer = List.filled_by(size, _ => rng.normal())
  found = factor(size, (i, j) => matrix[i][j]).solve(matrix.map(row => math.dot(row, answer)))
  for i in 0..size { expect found[i].is_near(answer[i], 1e-10) }
}

test "names the first row that isn't positive definite" {
  // Each pair of these rows is fine, but all three have an eigenvalue of -0.8.
  indefinite = [[1.0, 0.9, 0.9], [0.9, 1.0, -0.9], [0.9, -0.9, 1.0]]
  expect factor(3, (i, j) => indefinite[i][j]) fails NotPositiveDefinite { row: 2 }
  expect factor(3, (_, _) => 1.0) fails NotPositiveDefinite { row: 1 }
  expect factor(1, (_, _) => F64.nan()) fails NotPositiveDefinite { row: 0 }
}
