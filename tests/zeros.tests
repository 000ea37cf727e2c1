import sparse { Entries, Order, Shape }
import ./model { small }

test "removing zeros keeps every other entry" {
  order = each(Order.all)
  shape = Shape { rows: each(1, 7, 300), columns: each(2, 40) }
  cells = model.random_cells(shape, each(0, 1, 20, 400))
  var entries = model.entries_of(cells)
  var matrix = sparse.assemble(edit entries, shape, order)
  matrix.remove_zeros()
  if each(false, true) { matrix.shrink_to_fit() }
  model.expect_matrix(matrix, shape, order, model.sums(cells).filter(cell => cell.2 != 0))
}

test "both float zeros are removed, but not a tiny number or a NaN" {
  var entries = Entries<F64> {
    rows: [0, 0, 1, 2],
    columns: [0, 1, 2, 3],
    values: [0.0, -0.0, 1e-300, 0.0 / 0.0],
  }

  var matrix = sparse.assemble(edit entries, small)
  matrix.remove_zeros()
  expect matrix.offsets == [0, 0, 1, 2] and matrix.indexes == [2, 3]
}
