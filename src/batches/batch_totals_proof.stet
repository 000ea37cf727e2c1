// The lemmas that take a batch's sorted rows to its totals.

part of batch_totals

proof fn sums_so_far<V: Value>(batch: Rows<V>, start: V?, end: Int, row: Int, column: Int) {
  require batch.agree(), 0 <= row < batch.offsets.size - 1, 0 <= end <= batch.columns.size
  decreases end

  spec done = stored(batch.offsets, batch.columns, batch.values)[..end]
  spec own = min(end, batch.offsets[row + 1]) - batch.offsets[row]
  claim total_of(done, row, column) == batch.at(row).total(own, column)
  claim identical(sum_onto(start, done, row, column), batch.at(row).added_to(start, own, column))

  if end > 0 {
    sums_so_far(batch, start, end - 1, row, column)
    prove (row_at(batch.offsets, end - 1) == row)
      == (batch.offsets[row] <= end - 1 < batch.offsets[row + 1])
  }
}

pub proof fn sorting_keeps_sums<V: Value>(
  batch: Rows<V>,
  given: [Cell<V>],
  start: V?,
  row: Int,
  column: Int,
) {
  require is_sorted_from(batch, given), 0 <= row < batch.offsets.size - 1

  spec own = batch.at(row)
  claim own.total(own.columns.size, column) == total_of(given, row, column)
  claim is_a_sum_onto(own.added_to(start, own.columns.size, column), start, given, row, column)
  claim has_entry(given, row, column) == any at in 0..own.columns.size { own.columns[at] == column }

  sorted = stored(batch.offsets, batch.columns, batch.values)
  sums_so_far(batch, start, batch.columns.size, row, column)
  any_order_adds_on(start, sorted, given, row, column)
  prove total_of(sorted, row, column) == total_of(given, row, column)
  permutation_has_same_items(sorted, given)
  prove has_entry(given, row, column) == has_entry(sorted, row, column)
  prove every at, found in own.columns {
    sorted[batch.offsets[row] + at].row == row and sorted[batch.offsets[row] + at].column == found
  }

  prove every at, cell in sorted {
    if cell.row == row {
      0 <= at - batch.offsets[row] < own.columns.size
        and own.columns[at - batch.offsets[row]] == cell.column
    }
  }
}

// How many more times a column's sum wraps upward than downward.
spec fn carries<V: Value>(batch: Row<V>, start: V?, end: Int, column: Int) -> Int {
  decreases max(end, 0)
  claim if is_integer<V>() {
    integer_in(batch.added_to(start, end, column)) + result * modulus<V>()
      == integer_in(start) + batch.total(end, column)
  }

  if not 0 < end <= batch.columns.size { return 0 }
  before = carries(batch, start, end - 1, column)
  if batch.columns[end - 1] != column { return before }
  before + excess<V>(
    integer_in(batch.added_to(start, end - 1, column)) + batch.values[end - 1].as_integer()
  )
}

pub proof fn merging_updates_a_row<V: Value>(
  now: Row<V>,
  before: Row<V>,
  batch: Rows<V>,
  given: [Cell<V>],
  row: Int,
) {
  require is_sorted_from(batch, given), 0 <= row < batch.offsets.size - 1
  require is_sum_of(now, before, batch.at(row))
  require if is_integer<V>() { merge_row.is_first_overflow(before, batch.at(row), none) }
  claim every column in 0..1 << 32 {
    is_updated(now.get(column), before.get(column), given, row, column)
  } by {
    sorting_keeps_sums(batch, given, before.get(column), row, column)

    // A sum that wraps on the way is still exact, if its total fits.
    prove if is_integer<V>() {
      sum_fits(before, batch.at(row), column)
        and carries(batch.at(row), before.get(column), batch.at(row).columns.size, column) == 0
    }
  }
}
