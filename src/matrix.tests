test "a solution satisfies its equations" (vectors: List<[i8; 4]>, wanted: [i8; 4]) {
  var matrix = Symmetric.zero(4)
  for vector in vectors { matrix.add_products(vector.map(item => F64(item))) }

  // This is (the sum of the products + 1 on the diagonal) * wanted, in exact arithmetic.
  var right = wanted.map(item => F64(item))
  for vector in vectors {
    for row in 0..4 {
      for column in 0..4 {
        right[row] += F64(Int(vector[row]) * vector[column] * wanted[column])
      }
    }
  }

  factored = matrix.factor(cell => cell + 1.0) else panic("it's positive definite")
  solution = factored.solve(right)
  for row in 0..4 { expect solution[row].is_near(F64(wanted[row]), 1e-5) }
  expect factored.inverse_form(right)
    .is_near(math.dot(right, solution), 1e-9 * math.dot(right, solution))
}

test "a singular matrix, or one with a NaN, isn't factored" {
  var matrix = Symmetric.zero(2)
  matrix.add_products([2.0, each(4.0, F64.nan())])
  expect matrix.factor(cell => cell) is none
}

test "rows and columns can be picked out" {
  var matrix = Symmetric.zero(3)
  matrix.add_products([2.0, 3.0, 5.0])
  part = matrix.only([0, 2])
  expect (part.at(0, 0), part.at(0, 1), part.at(1, 0), part.at(1, 1)) == (4.0, 10.0, 10.0, 25.0)
}
