import sparse { Shape }
import ./model

test "transposing mirrors each entry, and doing it again restores the matrix" {
  shape = Shape { rows: each(1, 9, 700), columns: each(2, 40, 3000) }
  cells = model.random_cells(shape, each(1, 20, 1000))
  var entries = model.entries_of(cells)
  var matrix = sparse.assemble(edit entries, shape)
  totals = model.sums(cells)

  matrix.transpose()
  model.expect_matrix(
    matrix,
    Shape { rows: shape.columns, columns: shape.rows },
    model.transposed(totals),
  )
  matrix.transpose()
  model.expect_matrix(matrix, shape, totals)
}

test "transposing a matrix with no entries, or no rows or columns" {
  (rows, columns) = (each(0, 1, 4), each(0, 1, 3))
  var entries = sparse.Entries<i8> {}
  var matrix = sparse.assemble(edit entries, Shape { rows, columns })
  matrix.transpose()
  model.expect_matrix(matrix, Shape { rows: columns, columns: rows }, [])
}
