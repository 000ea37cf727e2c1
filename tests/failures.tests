// What's left of the entries when assembly fails, with or without a placement map.
import sparse { Entries, Matrix, Order, OutOfRange, Overflow, Shape, UnevenLists }
import ./model { Cell, SmallEntry, small }

fn assemble(edit entries: Entries<i8>, shape: Shape, order: Order, has_map: Bool) -> Matrix<i8> {
  if has_map {
    return sparse.assemble_refillable(edit entries, shape, order).into_matrix()
  }

  sparse.assemble(edit entries, shape, order)
}

// Checks either outcome against the model, and returns whether it was an overflow.
fn overflows(cells: [Cell<i8>], shape: Shape) -> Bool {
  (order, has_map, totals) = (each(Order.all), each(false, true), model.sums(cells))
  var entries = model.entries_of(cells)
  matrix = assemble(edit entries, shape, order, has_map) catch Overflow(overflow) {
    expect model.first_overflow(totals, order) == overflow
    if has_map {
      expect entries == model.entries_of(cells)
    } else {
      model.expect_given_back(entries, cells, order)
    }

    return true
  }

  model.expect_matrix(matrix, shape, order, totals)
  expect entries == Entries<i8> {}
  false
}

test "entries are either all used up or all given back" (entries: List<SmallEntry>) {
  _ = overflows(model.small_cells(entries), small)
}

test "the overflow that's reported is the first in the matrix's order" {
  expect overflows([(2, 0, 127), (0, 4, -128), (1, 1, 0), (2, 0, 1), (0, 4, -1)], small)
}

test "an overflow gives back entries that were dealt into blocks" {
  set_time_limit(120s)
  shape = Shape { rows: 900, columns: 500 }
  var cells = model.random_cells(shape, 70_000)
  for _ in 0..2 { cells.extend([(899, 0, 127), (1, 499, -128)]) }
  expect overflows(cells, shape)
}

test "entries that don't fit the shape are left as they were" {
  (order, has_map) = (each(Order.all), each(false, true))
  (row, column) = each((u32(3), u32(4)), (u32(2), u32(5)))
  var entries = model.entries_of<i8>([(2, 4, 1), (row, column, 2), (9, 9, 3), (0, 0, 4)])
  before = copy entries
  expect assemble(edit entries, small, order, has_map) fails OutOfRange { entry: 1, .. }
  expect entries == before
}

test "uneven lists are left as they were" {
  var entries = model.entries_of<i8>([(2, 4, 1), (0, 0, 4)])
  match each(0..3) {
    0 => entries.rows.push(0)
    1 => entries.columns.push(0)
    else => entries.values.push(0)
  }

  before = copy entries
  expect assemble(edit entries, small, each(Order.all), each(false, true)) fails UnevenLists { .. }
  expect entries == before
}
