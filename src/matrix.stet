// Symmetric matrices, and Cholesky's method for solving equations with them.
import math

// Only the lower triangle is stored, so row i has i + 1 cells.
pub type Symmetric { rows: List<List<F64>> }

pub fn Symmetric.zero(size: Size) -> Symmetric {
  Symmetric { rows: List.filled_by(size, row => List.filled(row + 1, 0.0)) }
}

pub fn Symmetric.at(self, row: Size, column: Size) -> F64 {
  @rows[max(row, column)][min(row, column)]
}

// Adds vector[i] * vector[j] to each cell (i, j).
pub fn Symmetric.add_products(edit self, vector: [F64]) {
  for row, factor in vector {
    // Most peaks are 0 at most positions.
    if factor == 0.0 { continue }
    edit cells = @rows[row]
    for column in 0..cells.size { cells[column] += factor * vector[column] }
  }
}

// The matrix that has just these rows and columns.
pub fn Symmetric.only(self, kept: [Size]) -> Symmetric {
  rows = List.filled_by(kept.size, row => kept[..row + 1].map(column => @at(kept[row], column)))
  Symmetric { rows }
}

// A lower triangle that gives a symmetric matrix when it's multiplied by its transpose.
pub type Factored { rows: List<List<F64>> }

// Factors the matrix that has `diagonal(cell)` in place of each cell on its diagonal. Returns none
// if that matrix isn't positive definite.
pub fn Symmetric.factor(self, diagonal: fn(F64) -> F64) -> Factored? {
  var rows = List<List<F64>>()
  for row, cells in @rows {
    var next = solve_lower(rows, cells[..row])
    square = diagonal(cells[row]) - math.dot(next, next)
    if not (square > 0.0 and square.is_finite()) { return none }
    next.push(square.sqrt())
    rows.push(next)
  }

  Factored { rows }
}

fn solve_lower(rows: [List<F64>], right: [F64]) -> List<F64> {
  var solution = List<F64>()
  for row, cells in rows {
    solution.push((right[row] - math.dot(cells[..row], solution)) / cells[row])
  }

  solution
}

// Returns the vector that the matrix turns into `right`.
pub fn Factored.solve(self, right: [F64]) -> List<F64> {
  var solution = solve_lower(@rows, right)
  for row, cells in reverse @rows {
    solution[row] /= cells[row]
    for column in 0..row { solution[column] -= cells[column] * solution[row] }
  }

  solution
}

// The dot product of `vector` and `solve(vector)`. As a sum of squares, it's never negative.
pub fn Factored.inverse_form(self, vector: [F64]) -> F64 {
  half = solve_lower(@rows, vector)
  math.dot(half, half)
}
