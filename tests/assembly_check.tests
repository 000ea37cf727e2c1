// Compares assembly with the model, with or without a placement map.
import sparse { Entries, Matrix, Order, Overflow, Shape }
import ./model { Cell }

pub fn assemble(
  edit entries: Entries<i8>,
  shape: Shape,
  order: Order,
  has_map: Bool,
) -> Matrix<i8> {
  if has_map {
    return sparse.assemble_refillable(edit entries, shape, order).into_matrix()
  }

  sparse.assemble(edit entries, shape, order)
}

// The call has to give the model's matrix, or else report its first overflow and lose nothing.
pub fn check_assembly(cells: [Cell<i8>], shape: Shape, order: Order, has_map: Bool = false) {
  totals = model.sums(cells)
  var entries = model.entries_of(cells)
  matrix = assemble(edit entries, shape, order, has_map) catch Overflow(overflow) {
    expect model.first_overflow(totals, order) == overflow
    if has_map {
      expect entries == model.entries_of(cells)
    } else {
      model.expect_given_back(entries, cells, order)
    }

    return
  }

  model.expect_matrix(matrix, shape, order, totals)
  expect entries == Entries<i8> {}

  var visited = List<Cell<Int>>()
  matrix.each((row, column, value) => {
    expect matrix.get(row, column) == value
    visited.push((row, column, Int(value)))
  })

  expect visited == model.in_order(totals, order)
}
