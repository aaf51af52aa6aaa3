test "it solves equations that need pivoting" {
  factors = factor([[0.0, 2.0], [4.0, 0.0]], 2, 1e-9)
  expect factors.solve([6.0, 4.0]) == [1.0, 3.0]
}

test "an equation that follows from the others is left out, wherever it is" {
  factors = factor([[1.0, 1.0], [2.0, 2.0], [1.0, -1.0]], 2, 1e-9)
  expect factors.solve([3.0, 6.0, 1.0]) == [2.0, 1.0]
}

test "it names an unknown that nothing settles" {
  expect factor([[1.0, 1e-12, 2.0], [3.0, 0.0, 1.0], [4.0, 0.0, 3.0]], 3, 1e-9) fails Singular {
    column: 1,
  }
}

fn determinant(m: [[i8; 3]; 3]) -> Int {
  var total = 0
  for i in 0..3 {
    (j, k) = ((i + 1) % 3, (i + 2) % 3)
    total += Int(m[0][i]) * (Int(m[1][j]) * m[2][k] - Int(m[1][k]) * m[2][j])
  }

  total
}

test "it finds the unknowns exactly when the determinant isn't zero" (
  matrix: [[i8; 3]; 3],
  wanted: [i8; 3],
) {
  rows = matrix.map(row => row.map(entry => F64(entry)))
  if determinant(matrix) == 0 {
    expect factor(rows, 3, 1e-9) fails Singular { .. }
    return
  }

  right_sides = rows.map(row => [0, 1, 2].sum(at => row[at] * F64(wanted[at])))
  for at, found in factor(rows, 3, 1e-9).solve(right_sides) {
    expect found.is_near(F64(wanted[at]), 1e-6)
  }
}

test "an unknown's weights are what it is when each right side in turn is 1" (
  matrix: [[i8; 3]; 4],
) {
  factors = factor(matrix.map(row => row.map(entry => F64(entry))), 3, 1e-9) catch _ { return }
  for row in 0..4 {
    unit = List.filled_by(4, at => if at == row { 1.0 } else { 0.0 })
    for column, found in factors.solve(unit) {
      expect factors.weights(column)[row].is_near(found, 1e-9 * max(found.abs(), 1.0))
    }
  }
}
