// A symmetric matrix, and the solution of its linear equations.
import math

// Only the lower triangle is kept, so row i has i + 1 entries.
pub type Symmetric { rows: List<List<F64>> }

pub fn Symmetric.zeros(size: Size) -> Symmetric {
  Symmetric { rows: List.filled_by(size, row => List.filled(row + 1, 0.0)) }
}

// Adds to an entry, and so also to its mirror image.
pub fn Symmetric.add(edit self, row: Int, column: Int, amount: F64) {
  require column <= row

  @rows[row][column] += amount
}

// Adds `weight` times the product of a vector and its transpose. Zeros in the vector cost little.
pub simd fn Symmetric.add_outer(edit self, weight: F64, vector: [F64]) {
  require vector.size == @rows.size

  for at, edit row in @rows {
    factor = weight * vector[at]
    if factor == 0.0 { continue }
    part = vector[..row.size]
    for column in 0..row.size { row[column] += factor * part[column] }
  }
}

// Returns the x for which `self * x == target`, by Cholesky's method, or none if the matrix isn't
// positive definite.
pub fn Symmetric.solve(self, target: [F64]) -> List<F64>? {
  require target.size == @rows.size

  var factor = copy @rows
  for i in 0..factor.size {
    for j in 0..i {
      factor[i][j] = (factor[i][j] - math.dot(factor[i][..j], factor[j][..j])) / factor[j][j]
    }

    pivot = factor[i][i] - math.dot(factor[i][..i], factor[i][..i])
    if not (pivot > 0.0) { return none }
    factor[i][i] = pivot.sqrt()
  }

  var x = copy target
  for i, row in factor { x[i] = (x[i] - math.dot(row[..i], x[..i])) / row[i] }
  for i, row in reverse factor {
    x[i] /= row[i]
    for j in 0..i { x[j] -= row[j] * x[i] }
  }

  x
}
