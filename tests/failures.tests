// What's left of the entries when assembly fails, with or without a placement map.
import sparse { Order, OutOfRange, Shape, UnevenLists }
import ./assembly_check { assemble, check_assembly }
import ./model { Cell, SmallEntry, small }

fn check_overflow(cells: [Cell<i8>], shape: Shape) {
  order = each(Order.all)
  expect model.first_overflow(model.sums(cells), order) is not none
  check_assembly(cells, shape, order, has_map: each(false, true))
}

test "entries are either all used up or all given back" (entries: List<SmallEntry>) {
  check_assembly(model.small_cells(entries), small, each(Order.all), has_map: each(false, true))
}

test "the overflow that's reported is the first in the matrix's order" {
  check_overflow([(2, 0, 127), (0, 4, -128), (1, 1, 0), (2, 0, 1), (0, 4, -1)], small)
}

test "an overflow gives back entries that were dealt into blocks" {
  set_time_limit(120s)
  shape = Shape { rows: 900, columns: 500 }
  var cells = model.random_cells(shape, 70_000)
  for _ in 0..2 { cells.extend([(899, 0, 127), (1, 499, -128)]) }
  check_overflow(cells, shape)
}

test "entries that don't fit the shape are left as they were" {
  (order, has_map) = (each(Order.all), each(false, true))
  (row, column) = each((u32(3), u32(4)), (u32(2), u32(5)))
  var entries = model.entries_of<i8>([(2, 4, 1), (row, column, 2), (9, 9, 3), (0, 0, 4)])
  before = copy entries
  expect assemble(edit entries, small, order, has_map) fails OutOfRange { entry: 1, .. }
  expect entries == before
}

test "uneven lists are left as they were" {
  var entries = model.entries_of<i8>([(2, 4, 1), (0, 0, 4)])
  match each(0..3) {
    0 => entries.rows.push(0)
    1 => entries.columns.push(0)
    else => entries.values.push(0)
  }

  before = copy entries
  expect assemble(edit entries, small, each(Order.all), each(false, true)) fails UnevenLists { .. }
  expect entries == before
}
