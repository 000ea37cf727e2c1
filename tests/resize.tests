import sparse { Order, OutOfRange, Shape }
import ./model { Cell, SmallEntry, assembled, entries_of, small, two_by_three }

const cells_of_a: List<Cell<Int>> = [(0, 0, 3), (0, 1, 7), (1, 2, 5)]

test "new rows and columns are empty, and resizing to the present shape changes nothing" {
  var matrix = two_by_three(:by_row)
  for _ in 0..2 {
    matrix.resize(Shape { rows: 4, columns: 5 })
    expect matrix.shape == Shape { rows: 4, columns: 5 } and matrix.get(3, 4) is none
    expect matrix.into_lists() == ([0, 2, 3, 3, 3], [0, 1, 2], [3, 7, 5])
  }
}

test "a matrix that's stored by column grows, and resizes back" {
  var matrix = two_by_three(:by_column)
  matrix.resize(Shape { rows: 4, columns: 5 })
  expect matrix.into_lists() == ([0, 1, 2, 3, 3, 3], [0, 0, 1], [3, 7, 5])

  matrix.resize(Shape { rows: 2, columns: 3 })
  expect matrix == two_by_three(:by_column)
}

test "a batch that was outside goes in once the matrix is resized" {
  var matrix = two_by_three(:by_row), batch = entries_of<Int>([(2, 0, 1), (0, 3, 1)])
  expect matrix.add_batch(edit batch) fails OutOfRange { entry: 0, row: 2, column: 0 }

  matrix.resize(Shape { rows: 3, columns: 4 })
  matrix.add_batch(edit batch)
  expect matrix.into_lists() == ([0, 3, 4, 5], [0, 1, 3, 2, 0], [3, 7, 1, 5, 1])
}

test "resizing removes spare rows and columns, and a batch can't use them after that" {
  order = each(Order.all)
  var matrix = assembled(cells_of_a, Shape { rows: 1000, columns: 1000 }, order)
  matrix.resize(Shape { rows: 2, columns: 3 })
  expect matrix == two_by_three(order)

  var batch = entries_of<Int>([(0, 3, 1)])
  expect matrix.add_batch(edit batch) fails OutOfRange { entry: 0, row: 0, column: 3 }
}

test "a matrix that's resized to fewer rows and more columns transposes" {
  var matrix = assembled(cells_of_a, Shape { rows: 5, columns: 3 })
  matrix.resize(Shape { rows: 2, columns: 4 })
  matrix.transpose()
  expect matrix.shape == Shape { rows: 4, columns: 2 }
  expect matrix.into_lists() == ([0, 1, 2, 3, 3], [0, 0, 1], [3, 7, 5])
}

test "floats keep their bits when they're resized to the widest shape" {
  nan = each(0.0 / 0.0, F64.from_bits(0x7ff0_0000_0000_0001))
  var matrix = assembled<F64>([(0, 0, -0.0), (0, 3, nan)], Shape { rows: 1, columns: 4 })
  var batch = entries_of<F64>([(2, 4_294_967_295, 2.0)])
  matrix.resize(Shape { rows: 3, columns: 1 << 32 })
  matrix.add_batch(edit batch)
  expect matrix.offsets == [0, 2, 2, 3] and matrix.indexes == [0, 3, 4_294_967_295]
  expect matrix.values.map(F64.bits) == [-0.0, nan, 2.0].map(F64.bits)
}

test "a matrix can be resized from no rows, and to none" {
  var matrix = assembled<Int>([], Shape { rows: 0, columns: 0 })
  matrix.resize(Shape { rows: 3, columns: 2 })
  expect matrix.offsets == [0, 0, 0, 0]

  matrix.resize(Shape { rows: 0, columns: 5 })
  expect matrix.offsets == [0]
}

test "a resize that would lose entries names the first, and changes nothing" {
  order = each(Order.all)
  var matrix = two_by_three(order)
  last = OutOfRange { entry: 2, row: 1, column: 2 }
  for (rows, columns, expected) in [
    (1, 9, last),
    (9, 2, last),
    (1, 1, OutOfRange { entry: 1, row: 0, column: 1 }),

    // These are refused before any room is made for their 32 GB of offsets.
    (1 << 32, 0, OutOfRange { entry: 0, row: 0, column: 0 }),
    (0, 1 << 32, OutOfRange { entry: 0, row: 0, column: 0 }),
  ] {
    var reported: OutOfRange? = none
    matrix.resize(Shape { rows, columns }) catch outside { reported = outside }
    expect reported == expected and matrix == two_by_three(order)
  }
}

test "a stored zero stops a resize until zeros are removed" {
  shape = Shape { rows: 1, columns: 2 }
  var matrix = two_by_three(each(Order.all)), batch = entries_of<Int>([(1, 2, -5)])
  matrix.add_batch(edit batch)
  expect matrix.resize(shape) fails OutOfRange { entry: 2, row: 1, column: 2 }

  matrix.remove_zeros()
  matrix.resize(shape)
  expect matrix == assembled(cells_of_a[..2], shape, matrix.order)
}

test "a matrix can be resized once its placement map is dropped" {
  var entries = entries_of(cells_of_a)
  var matrix = sparse.assemble_refillable(edit entries, small).into_matrix()
  matrix.resize(Shape { rows: 2, columns: 3 })
  expect matrix == two_by_three(:by_row)
}

type Side = Int where 0 <= it <= 9
data Step { rows: Side, columns: Side, batch: List<SmallEntry> }

test "resizing before each batch gives what assembling in that shape does" (steps: List<Step>) {
  order = each(Order.all)
  var shape = small, matrix = assembled<i8>([], small, order), accepted = List<Cell<i8>>()
  for step in steps {
    wanted = Shape { rows: step.rows, columns: step.columns }
    var reported: OutOfRange? = none
    matrix.resize(wanted) catch outside { reported = outside }
    expect reported == model.first_outside(model.in_order(model.sums(accepted), order), wanted)
    if reported is none { shape = wanted }
    expect matrix == assembled(accepted, shape, order)

    cells = model.small_cells(step.batch)
    var batch = entries_of(cells)
    if model.first_outside(cells, shape) is not none {
      expect matrix.add_batch(edit batch) fails OutOfRange { .. }
    } else if model.first_overflow(model.sums(accepted + cells), order) is not none {
      expect matrix.add_batch(edit batch) fails sparse.Overflow { .. }
    } else {
      matrix.add_batch(edit batch)
      accepted.extend(cells)
    }

    model.expect_matrix(matrix, shape, order, model.sums(accepted))
  }
}
