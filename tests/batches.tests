import sparse { Entries, Order, OutOfRange, Overflow, Shape, UnevenLists }
import ./model { Cell, SmallEntry, assembled, entries_of, small, two_by_three }

test "a batch adds to stored values, stores new ones, and is left empty" {
  var matrix = two_by_three(:by_row)
  var batch = entries_of<Int>([(1, 0, 4), (0, 1, -7), (0, 2, 1), (1, 0, 2)])
  for _ in 0..2 {
    matrix.add_batch(edit batch)
    expect matrix.into_lists() == ([0, 3, 5], [0, 1, 2, 0, 2], [3, 0, 1, 6, 5])
    expect batch == Entries<Int> {}
  }
}

test "a matrix that's stored by column stays so" {
  var matrix = two_by_three(:by_column)
  var batch = entries_of<Int>([(1, 0, 4), (0, 1, -7), (0, 2, 1), (1, 0, 2)])
  matrix.add_batch(edit batch)
  expect matrix.order == :by_column
  expect matrix.into_lists() == ([0, 2, 3, 5], [0, 1, 0, 0, 1], [3, 6, 0, 1, 5])
}

test "neither partial sums nor the batch's own total have to fit" {
  var matrix = assembled<i8>([(0, 0, -100)], Shape { rows: 1, columns: 1 })
  var batch = entries_of<i8>([(0, 0, 100), (0, 0, 100)])
  matrix.add_batch(edit batch)
  expect matrix.values == [100]

  for value in [i8(100), 27, -100] { batch.add(0, 0, value) }
  matrix.add_batch(edit batch)
  expect matrix.values == [127]

  batch.add(0, 0, 1)
  expect matrix.add_batch(edit batch) fails Overflow { row: 0, column: 0 }
  expect matrix.values == [127]
}

test "the first overflow in the matrix's order is reported, and nothing is lost" {
  cells: List<Cell<i8>> = [(1, 0, 28), (0, 0, 1), (0, 1, -100), (0, 0, 2), (0, 1, -29)]
  before = assembled<i8>([(1, 0, 100)], Shape { rows: 2, columns: 2 }, each(Order.all))
  var matrix = copy before, batch = entries_of(cells)
  match matrix.order {
    :by_row => expect matrix.add_batch(edit batch) fails Overflow { row: 0, column: 1 }
    :by_column => expect matrix.add_batch(edit batch) fails Overflow { row: 1, column: 0 }
  }

  expect matrix == before
  expect model.cells_of(batch).sorted() == cells.sorted()
}

test "a batch that doesn't fit the present shape changes nothing" {
  var before = two_by_three(each(Order.all))
  var given = entries_of<Int>([(0, 0, 1), (2, 0, 1), (0, 3, 1)])
  var matrix = copy before, batch = copy given
  expect matrix.add_batch(edit batch) fails OutOfRange { entry: 1, row: 2, column: 0 }
  expect matrix == before and batch == given

  before.transpose()
  matrix.transpose()
  expect matrix.add_batch(edit batch) fails OutOfRange { entry: 2, row: 0, column: 3 }
  expect matrix == before and batch == given

  given.values.pop()
  batch.values.pop()
  expect matrix.add_batch(edit batch) fails UnevenLists { rows: 3, columns: 3, values: 2 }
  expect matrix == before and batch == given
}

test "floats that are untouched or alone keep their bits, in the widest matrix" {
  nan = 0.0 / 0.0
  shape = Shape { rows: 1, columns: 1 << 32 }
  var matrix = assembled<F64>([(0, 0, -0.0), (0, 2, 1.5), (0, 3, nan)], shape)
  var batch = entries_of<F64>([(0, 4_294_967_295, 2.0), (0, 1, -0.0), (0, 2, 0.25)])
  matrix.add_batch(edit batch)
  expect matrix.offsets == [0, 5] and matrix.indexes == [0, 1, 2, 3, 4_294_967_295]
  expect matrix.values.map(F64.bits) == [-0.0, -0.0, 1.75, nan, 2.0].map(F64.bits)
}

test "even a signaling NaN keeps its bits, when it's stored and when it moves" {
  nan = F64.from_bits(0x7ff0_0000_0000_0001)
  var matrix = assembled<F64>([], small), batch = entries_of<F64>([(1, 1, nan)])
  matrix.add_batch(edit batch)
  batch.add(1, 0, 1.0)
  batch.add(1, 2, 1.0)
  matrix.add_batch(edit batch)
  expect matrix.values[1].bits() == nan.bits()
}

// After each batch, the matrix has the true sums of all the batches that weren't refused.
fn check_batches(batches: [List<Cell<i8>>], shape: Shape, order: Order) {
  var matrix = assembled<i8>([], shape, order), accepted = List<Cell<i8>>()
  for cells in batches {
    var batch = entries_of(cells), reported: Overflow? = none
    matrix.add_batch(edit batch) catch Overflow(overflow) { reported = overflow }
    expect reported == model.first_overflow(model.sums(accepted + cells), order)
    if reported is none {
      expect batch == Entries<i8> {}
      accepted.extend(cells)
    } else {
      model.expect_given_back(batch, cells, order)
    }

    model.expect_matrix(matrix, shape, order, model.sums(accepted))
  }

  expect matrix == assembled(accepted, shape, order)
}

test "each batch goes in whole or not at all" (batches: List<List<SmallEntry>>) {
  check_batches(batches.map(batch => model.small_cells(batch)), small, each(Order.all))
}

test "any split gives the same matrix, from one long row to mostly empty rows" {
  shape = Shape { rows: each(1, 50, 2000), columns: each(30, 1 << 32) }
  cells = model.random_cells(shape, 600)
  check_batches(cells.chunks(each(130, 599)).map(some_cells => copy some_cells), shape, :by_row)
}

test "a matrix with no rows or no columns takes an empty batch" {
  check_batches([[]], Shape { rows: each(0, 4), columns: each(0, 4) }, each(Order.all))
}

test "a refused batch can be mended and added again" {
  var matrix = two_by_three(each(Order.all))
  var batch = entries_of<Int>([(1, 2, Int.max_value()), (0, 2, 1)])
  expect matrix.add_batch(edit batch) fails Overflow { row: 1, column: 2 }

  batch.add(1, 2, -5)
  matrix.add_batch(edit batch)
  expect matrix.get(1, 2) == Int.max_value() and matrix.get(0, 2) == 1
}

test "a matrix takes a batch once its placement map is dropped" {
  var entries = entries_of<Int>([(1, 2, 5)])
  var matrix = sparse.assemble_refillable(edit entries, small).into_matrix()
  entries.add(0, 0, 3)
  matrix.add_batch(edit entries)
  expect matrix.values == [3, 5]
}
