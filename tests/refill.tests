import sparse { Entries, Order, OutOfRange, Overflow, Shape, UnevenLists, WrongValueCount }
import ./model { Cell, SmallEntry, small, two_by_two }

// Assembles the cells' pattern with other values, and then refills it with their own.
fn check_refill(cells: [Cell<i8>], shape: Shape, order: Order) {
  first_cells = List.filled_by(cells.size, i => (cells[i].0, cells[i].1, i8(i % 3 - 1)))
  var entries = model.entries_of(first_cells)
  var refillable = sparse.assemble_refillable(edit entries, shape, order)
  model.expect_matrix(refillable.matrix, shape, order, model.sums(first_cells))

  totals = model.sums(cells)
  refillable.refill(cells.map(cell => cell.2)) catch Overflow(overflow) {
    expect model.first_overflow(totals, order) == overflow
    model.expect_matrix(refillable.matrix, shape, order, model.sums(first_cells))
    return
  }

  model.expect_matrix(refillable.into_matrix(), shape, order, totals)
}

test "a refill gives the true sums, or reports an overflow" (
  entries: List<SmallEntry>,
  order: Order,
) {
  check_refill(model.small_cells(entries), small, order)
}

test "refilling larger matrices" {
  (lines, length) = (each(1, 50, 5000), each(30, 1 << 32))
  order = each(Order.all)
  shape = if order is :by_row {
    Shape { rows: lines, columns: length }
  } else {
    Shape { rows: length, columns: lines }
  }

  check_refill(model.random_cells(shape, 2000), shape, order)
}

fn three_duplicates<V: sparse.Value>(values: [V]) -> Entries<V> {
  Entries { rows: [2, 0, 2, 2], columns: [1, 4, 1, 1], values }
}

test "a refill is exact even if a partial sum doesn't fit" {
  largest = Int.max_value()
  var entries = three_duplicates([0, 0, 0, 0])
  var refillable = sparse.assemble_refillable(edit entries, small)
  expect refillable.placement == [1, 0, 1, 1]

  refillable.refill([largest, 5, largest, -largest])
  expect refillable.matrix.values == [5, largest]
  expect refillable.refill([largest, 6, 1, 0]) fails Overflow { row: 2, column: 1 }
  expect refillable.matrix.values == [5, largest]
}

test "a refill of floats leaves nothing of the last one, even a NaN" {
  var entries = three_duplicates([0.0 / 0.0, F64.infinity(), 1.0, 1.0])
  var refillable = sparse.assemble_refillable(edit entries, small)
  refillable.refill([0.5, 3.0, 0.25, -0.75])
  expect refillable.matrix.values == [3.0, 0.0]
  expect refillable.refill([1.0, 2.0]) fails WrongValueCount { expected: 4, given: 2 }
}

test "bad entries are refused as they are without a map" {
  var entries = three_duplicates([u8(200), 0, 50, 6])
  expect sparse.assemble_refillable(edit entries, Shape { rows: 2, columns: 5 }) fails OutOfRange {
    entry: 0,
    ..,
  }

  expect sparse.assemble_refillable(edit entries, small) fails Overflow { row: 2, column: 1 }

  entries.rows.push(0)
  expect sparse.assemble_refillable(edit entries, small) fails UnevenLists { .. }
}

test "a large refill adds its floats in the order given" {
  shape = Shape { rows: 300, columns: 300 }
  cells = model.random_cells(shape, 70_000).map(((row, column, _)) => (row, column, 1.0))
  var entries = model.entries_of(cells)
  var refillable = sparse.assemble_refillable(edit entries, shape)
  values = List.filled_by(cells.size, i => 1.0 / F64(i + 3))
  refillable.refill(values)

  var dense = List.filled(300 * 300, 0.0)
  for i, (row, column, _) in cells { dense[row * 300 + column] += values[i] }
  expect refillable.matrix.values == dense.filter(sum => sum != 0.0)
  expect refillable == copy refillable
}

test "a map that's made after an overflow goes by the order that the entries were given in" {
  (order, shape) = (each(Order.all), Shape { rows: 2, columns: 2 })
  var entries = model.entries_of<i8>([(1, 1, 100), (1, 1, 90), (0, 0, 1)])
  expect sparse.assemble_refillable(edit entries, shape, order) fails Overflow { row: 1, column: 1 }
  expect entries == Entries<i8> { rows: [1, 1, 0], columns: [1, 1, 0], values: [100, 90, 1] }

  entries.values.fill(0)
  var refillable = sparse.assemble_refillable(edit entries, shape, order)
  expect refillable.placement == [1, 1, 0]

  refillable.refill([10, 20, 3])
  expect refillable.matrix.values == [3, 30]
}

test "a map that's made after `assemble` overflows goes by the entries' sorted order" {
  order = each(Order.all)
  var entries = model.entries_of<i8>([(1, 1, 100), (1, 1, 90), (0, 0, 1)])
  expect sparse.assemble(edit entries, two_by_two, order) fails Overflow { row: 1, column: 1 }
  expect entries.rows == [0, 1, 1] and entries.columns == [0, 1, 1]

  entries.values.fill(0)
  var refillable = sparse.assemble_refillable(edit entries, two_by_two, order)
  expect refillable.placement == [0, 1, 1]

  refillable.refill([10, 20, 3])
  expect refillable.matrix.values == [10, 23]
}

test "an overflow leaves many entries as they were with a map, and sorted without one" {
  set_time_limit(120s)
  (order, shape) = (each(Order.all), Shape { rows: 300, columns: 7 })
  cells = List.filled_by(200_000, i => (u32(299 - i % 300), u32(i % 7), i8(i % 101)))
  var entries = model.entries_of(cells)
  expect sparse.assemble_refillable(edit entries, shape, order) fails Overflow { row: 0, column: 0 }
  expect entries == model.entries_of(cells)

  expect sparse.assemble(edit entries, shape, order) fails Overflow { row: 0, column: 0 }
  model.expect_given_back(entries, cells, order)
}

test "a refill gives each zero its own sign, and both kinds can then be removed" {
  var entries = model.entries_of<F64>([(0, 0, 1.0), (1, 1, 2.0), (1, 1, 3.0)])
  var refillable = sparse.assemble_refillable(edit entries, two_by_two, each(Order.all))
  refillable.refill([-0.0, 0.0, -0.0])
  expect refillable.matrix.values.map(F64.bits) == [-0.0, 0.0].map(F64.bits)

  var matrix = refillable.into_matrix()
  matrix.remove_zeros()
  expect matrix.shape == two_by_two and matrix.offsets == [0, 0, 0]
}
