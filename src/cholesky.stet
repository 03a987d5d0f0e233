// Factors a symmetric matrix A as L times its transpose, which can be done just if A is positive
// definite.
import math

// The lower triangle of L, a row after another.
pub type Factor { size: Size, entries: List<F64> }

// The rows before `row` are positive definite, and adding this one spoils that.
pub data NotPositiveDefinite { row: Int }

// Distant samples give numbers whose products are subnormal, which some processors multiply very
// slowly. So any below this count as 0. That's far less than rounding loses from a number near 1.
pub const negligible = 1e-100

// `entry(row, column)` gives A, whose diagonal has to be near 1. It's only asked about the lower
// triangle.
pub fn factor(size: Size, entry: fn(Int, Int) -> F64) -> Factor {
  var lower = Factor { size: 0, entries: [] }, next = List<F64>()
  for row in 0..size {
    next.clear()
    for column in 0..row { next.push(entry(row, column)) }
    lower.solve_lower(edit next)

    pivot = entry(row, row) - math.dot(next, next)
    if pivot.is_nan() or pivot <= 0.0 { fail NotPositiveDefinite { row } }
    lower.entries.extend(next)
    lower.entries.push(pivot.sqrt())
    lower.size += 1
  }

  lower
}

fn Factor.row(self, index: Int) -> [F64] {
  start = index * (index + 1) / 2
  @entries[start..start + index + 1]
}

// Returns the x for which A x = b.
pub fn Factor.solve(self, b: [F64]) -> List<F64> {
  require b.size == @size

  var x = copy b
  @solve_lower(edit x)
  @solve_upper(edit x)
  x
}

fn Factor.solve_lower(self, edit x: [F64]) {
  for i in 0..@size {
    row = @row(i)
    x[i] = divide_unless_negligible(x[i] - math.dot(row[..i], x[..i]), row[i])
  }
}

fn Factor.solve_upper(self, edit x: [F64]) {
  for i in reverse 0..@size {
    row = @row(i)
    x[i] = divide_unless_negligible(x[i], row[i])
    for j in 0..i { x[j] -= row[j] * x[i] }
  }
}

fn divide_unless_negligible(number: F64, diagonal: F64) -> F64 {
  if number.abs() < negligible { 0.0 } else { number / diagonal }
}
