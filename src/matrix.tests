type Small = Int where -9 <= it <= 9

test "solving undoes multiplying" (vectors: List<[Small; 4]>, answer: [Small; 4]) {
  x = answer.map(n => F64(n))
  var matrix = Symmetric.zeros(4), product = copy x
  for at in 0..4 { matrix.add(at, at, 1.0) }
  for numbers in vectors {
    vector = numbers.map(n => F64(n))
    matrix.add_outer(0.5, vector)
    for at in 0..4 { product[at] += 0.5 * vector[at] * math.dot(vector, x) }
  }

  found = matrix.solve(product) else panic("the matrix is positive definite")
  for at in 0..4 { expect found[at].is_near(x[at], 1e-8) }
}

test "a matrix that isn't positive definite has no answer" (corner: Small) {
  var matrix = Symmetric.zeros(2)
  matrix.add(0, 0, 1.0)
  matrix.add(1, 1, 4.0)
  matrix.add(1, 0, F64(corner))
  expect (matrix.solve([1.0, 1.0]) is none) == (corner.abs() >= 2)
}
