// The lemmas that show that a value is a sum of its coordinate's entries.

part of ordered_sums

pub proof fn any_order_gives_a_sum<V: Value>(
  cells: [Cell<V>],
  given: [Cell<V>],
  row: Int,
  column: Int,
) {
  require is_permutation(cells, given)
  claim is_a_sum(sum_in_order(cells, row, column), given, row, column)
}

pub proof fn any_order_adds_on<V: Value>(
  start: V?,
  cells: [Cell<V>],
  given: [Cell<V>],
  row: Int,
  column: Int,
) {
  require is_permutation(cells, given)
  claim is_a_sum_onto(sum_onto(start, cells, row, column), start, given, row, column)
}

pub proof fn reordering_keeps_a_sum<V: Value>(
  sum: V,
  cells: [Cell<V>],
  given: [Cell<V>],
  row: Int,
  column: Int,
) {
  require is_permutation(cells, given), is_a_sum(sum, cells, row, column)
  claim is_a_sum(sum, given, row, column)
}

// If a row's cells are all at start..end, the others add nothing to it.
pub proof fn other_rows_add_nothing<V: Value>(
  cells: [Cell<V>],
  row: Int,
  column: Int,
  start: Int,
  end: Int,
) {
  require 0 <= start <= end <= cells.size,
    every at, cell in cells { cell.row != row or start <= at < end }
  decreases cells.size
  claim identical(sum_in_order(cells, row, column), sum_in_order(cells[start..end], row, column))

  last = cells.size - 1
  if last >= 0 {
    other_rows_add_nothing(cells[..last], row, column, min(start, last), min(end, last))
  }
}
