import sparse { Order, Shape }
import ./model

test "transposing mirrors each entry, and doing it again restores the matrix" {
  order = each(Order.all)
  shape = Shape { rows: each(1, 9, 700), columns: each(2, 40, 3000) }
  cells = model.random_cells(shape, each(1, 20, 1000))
  var entries = model.entries_of(cells)
  var matrix = sparse.assemble(edit entries, shape, order)
  totals = model.sums(cells)

  matrix.transpose()
  model.expect_matrix(
    matrix,
    Shape { rows: shape.columns, columns: shape.rows },
    order,
    model.transposed(totals),
  )
  matrix.transpose()
  model.expect_matrix(matrix, shape, order, totals)
}

test "transposing a matrix with no entries, or no rows or columns" {
  (rows, columns) = (each(0, 1, 4), each(0, 1, 3))
  var entries = sparse.Entries<i8> {}
  var matrix = sparse.assemble(edit entries, Shape { rows, columns })
  matrix.transpose()
  model.expect_matrix(matrix, Shape { rows: columns, columns: rows }, :by_row, [])
}

type Step = transpose | transpose_and_switch | switch(Order) | remove_zeros

test "any run of changes agrees with the model" (size: u8, first_order: Order, steps: List<Step>) {
  var shape = Shape { rows: 6, columns: 11 }, order = first_order
  cells = model.random_cells(shape, size)
  var entries = model.entries_of(cells), totals = model.sums(cells)
  var matrix = sparse.assemble(edit entries, shape, order)
  for step in steps {
    match step {
      :transpose => matrix.transpose()
      :transpose_and_switch => {
        matrix.transpose_and_switch_order()
        order = if order is :by_row { :by_column } else { :by_row }
      }
      :switch(wanted) => {
        matrix.switch_order(wanted)
        order = wanted
      }
      :remove_zeros => {
        matrix.remove_zeros()
        totals.retain(cell => cell.2 != 0)
      }
    }

    if step is :transpose | :transpose_and_switch {
      shape = Shape { rows: shape.columns, columns: shape.rows }
      totals = model.transposed(totals)
    }

    model.expect_matrix(matrix, shape, order, totals)
  }
}

test "a matrix that's large enough to be shared among cores" {
  set_time_limit(120s)
  shape = Shape { rows: 900, columns: 500 }
  cells = model.random_cells(shape, 90_000)
  var entries = model.entries_of(cells), totals = model.sums(cells)
  var matrix = sparse.assemble(edit entries, shape)
  model.expect_matrix(matrix, shape, :by_row, totals)

  matrix.remove_zeros()
  totals.retain(cell => cell.2 != 0)
  matrix.switch_order(:by_column)
  model.expect_matrix(matrix, shape, :by_column, totals)
}
