// Solves the small systems of linear equations that Newton's method needs.

// Returns x where `rows` times x is `right`. The matrix has to be symmetric and positive definite,
// so Gaussian elimination is stable with no exchange of rows.
pub fn solve(take rows: List<List<F64>>, take right: List<F64>) -> List<F64> {
  size = right.size
  for pivot in 0..size {
    for row in pivot + 1..size {
      factor = rows[row][pivot] / rows[pivot][pivot]
      for column in pivot..size { rows[row][column] -= factor * rows[pivot][column] }
      right[row] -= factor * right[pivot]
    }
  }

  for row in reverse 0..size {
    for column in row + 1..size { right[row] -= rows[row][column] * right[column] }
    right[row] /= rows[row][row]
  }

  right
}

expect solve([[4.0, 2.0, 0.0], [2.0, 5.0, 2.0], [0.0, 2.0, 3.0]], [0.0, -2.0, 5.0])
  == [1.0, -2.0, 3.0]
