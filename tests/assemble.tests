import sparse { Entries, Order, OutOfRange, Overflow, Shape, UnevenLists }
import ./assembly_check { check_assembly }
import ./model { SmallEntry, small, two_by_two }

test "assembly gives the true sums, or reports the first that overflows" (
  entries: List<SmallEntry>,
) {
  check_assembly(model.small_cells(entries), small, each(Order.all))
}

test "larger matrices, from one long row to mostly empty rows" {
  shape = Shape { rows: each(1, 50, 5000), columns: each(30, 1000, 1 << 32) }
  check_assembly(model.random_cells(shape, 2000), shape, :by_row)

  mirrored = Shape { rows: shape.columns, columns: shape.rows }
  check_assembly(model.random_cells(mirrored, 2000), mirrored, :by_column)
}

test "a row that's longer than the scratch space" {
  shape = Shape { rows: 1, columns: 3000 }
  check_assembly(model.random_cells(shape, 140_000), shape, :by_row)
}

test "a matrix with no entries, or no rows or columns" {
  check_assembly([], Shape { rows: each(0, 1, 4), columns: each(0, 1, 4) }, each(Order.all))
}

test "entries that cancel stay, and neighboring rows don't merge" {
  var entries = Entries<F64> { rows: [1, 0, 0], columns: [2, 2, 2], values: [4.0, 1.5, -1.5] }
  matrix = sparse.assemble(edit entries, small)
  expect matrix.get(0, 2) == 0.0
  expect matrix.get(each(-1, 2, 3, Int.max_value()), 2) is none
  expect matrix.get(0, each(-1, 1, 3, (1 << 32) + 2)) is none
  expect matrix.into_lists() == ([0, 1, 2, 2], [2, 2], [0.0, 4.0])
}

test "after an overflow, the entries can be mended and assembled again" {
  var entries = Entries<Int> {
    rows: [2, 0, 2],
    columns: [1, 4, 1],
    values: [Int.max_value(), 7, 1],
  }

  expect sparse.assemble(edit entries, small) fails Overflow { row: 2, column: 1 }

  entries.add(2, 1, -1)
  expect sparse.assemble(edit entries, small).values == [7, Int.max_value()]
}

test "an entry outside the shape is refused, and nothing changes" {
  (row, column) = each((u32(3), u32(0)), (u32(0), u32(5)))
  var entries = Entries<Int> { rows: [2, row, 0], columns: [4, column, 0], values: [1, 2, 3] }
  before = copy entries
  expect sparse.assemble(edit entries, small) fails OutOfRange { entry: 1, .. }
  expect entries == before
}

test "lists of different sizes are refused" {
  var entries = Entries<Int> { rows: [0, 0], columns: [0], values: [1, 2] }
  expect sparse.assemble(edit entries, small) fails UnevenLists { rows: 2, columns: 1, values: 2 }

  entries = Entries { rows: [0], columns: [0], values: [] }
  expect sparse.assemble(edit entries, small) fails UnevenLists { rows: 1, columns: 1, values: 0 }
}

test "a lone float is stored as it came" {
  value = each(-0.0, 0.0, F64.infinity(), 0.0 / 0.0)
  var entries = Entries<F64> { rows: [0, 0], columns: [0, 1], values: [value, 1.0] }
  matrix = sparse.assemble(edit entries, small)
  expect matrix.values[0].bits() == value.bits() and matrix.values[1] == 1.0
}

data Negative { row: u32, column: u32 }

test "a failure in `each` ends the visits, and reaches the caller" {
  (order, listed, stop) = each(
    (Order.by_row, [3, -7], Negative { row: 0, column: 1 }),
    (Order.by_column, [3, -5], Negative { row: 1, column: 0 }),
  )
  matrix = model.assembled<Int>([(0, 0, 3), (0, 1, -7), (1, 0, -5), (1, 1, 2)], two_by_two, order)
  var seen = List<Int>(), reported: Negative? = none
  matrix.each((row, column, value) => {
    seen.push(value)
    if value < 0 { fail Negative { row, column } }
  }) catch negative {
    reported = negative
  }

  expect seen == listed and reported == stop
}
