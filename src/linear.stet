// Solves linear equations by Gaussian elimination with complete pivoting.
//
// There may be more equations than unknowns, if the extra ones follow from the rest. Complete
// pivoting picks which to leave out, and shows reliably when an unknown isn't determined.

// No equation is left that settles the unknown in this column.
pub data Singular { column: Size }

// The LU factors, whose rows and columns came from `row_order` and `column_order`.
pub type Factors { rows: List<List<F64>>, row_order: List<Int>, column_order: List<Int> }

// An entry no larger than `noise` counts as zero.
pub fn factor(take rows: List<List<F64>>, column_count: Size, noise: F64) -> Factors {
  require rows.size >= column_count, every row in rows { row.size == column_count }

  var row_order = List.filled_by(rows.size, i => i)
  var column_order = List.filled_by(column_count, i => i)
  for step in 0..column_count {
    (pivot_row, pivot_column) = find_pivot(rows, step, noise)
      else fail Singular { column: column_order[step] }

    rows.swap(step, pivot_row)
    row_order.swap(step, pivot_row)
    for edit row in rows { row.swap(step, pivot_column) }
    column_order.swap(step, pivot_column)

    pivot = copy rows[step]
    for edit row in rows[step + 1..] {
      if row[step] == 0.0 { continue }
      multiple = row[step] / pivot[step]
      row[step] = multiple
      subtract_multiple(edit row[step + 1..], pivot[step + 1..], multiple)
    }
  }

  Factors { rows, row_order, column_order }
}

// The row and column of the largest entry from `step` on.
fn find_pivot(rows: [List<F64>], step: Size, noise: F64) -> (Size, Size)? {
  var largest = noise, found: (Size, Size)? = none
  for row in step..rows.size {
    for offset, entry in rows[row][step..] {
      if entry.abs() > largest {
        largest = entry.abs()
        found = (row, step + offset)
      }
    }
  }

  found
}

simd fn subtract_multiple(edit target: [F64], source: [F64], multiple: F64) {
  require target.size == source.size

  for at in 0..target.size { target[at] -= multiple * source[at] }
}

// Returns the unknowns for which the rows add up to `right_sides`.
pub fn Factors.solve(self, right_sides: [F64]) -> List<F64> {
  require right_sides.size == @rows.size

  size = @column_order.size
  var values = List.filled_by(size, step => right_sides[@row_order[step]])
  for step in 0..size {
    for earlier in 0..step { values[step] -= @rows[step][earlier] * values[earlier] }
  }

  for step in reverse 0..size {
    for later in step + 1..size { values[step] -= @rows[step][later] * values[later] }
    values[step] /= @rows[step][step]
  }

  var unknowns = List.filled(size, 0.0)
  for step, column in @column_order { unknowns[column] = values[step] }
  unknowns
}

// How much one unknown of `solve` moves for each unit of each right side.
pub fn Factors.weights(self, column: Size) -> List<F64> {
  size = @column_order.size
  var values = @column_order.map(each => if each == column { 1.0 } else { 0.0 })
  for step in 0..size {
    values[step] /= @rows[step][step]
    for later in step + 1..size { values[later] -= @rows[step][later] * values[step] }
  }

  for step in reverse 0..size {
    for earlier in 0..step { values[earlier] -= @rows[step][earlier] * values[step] }
  }

  var found = List.filled(@rows.size, 0.0)
  for step, value in values { found[@row_order[step]] = value }
  found
}
