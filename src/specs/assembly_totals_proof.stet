// The lemmas that take sorted and combined rows to the entries' totals, and to a sound matrix.

part of assembly_totals

pub proof fn total_is_between<V: Value>(given: [Cell<V>], values: [V], row: Int, column: Int) {
  require identical(given.map(cell => cell.value), values)
  claim losses(values) <= total_of(given, row, column) <= gains(values)
}

proof fn total_so_far<V: Value>(
  offsets: [Int],
  columns: [u32],
  values: [V],
  end: Int,
  row: Int,
  column: Int,
) {
  require values.size == columns.size,
    are_offsets(offsets, columns.size),
    0 <= row < offsets.size - 1,
    0 <= end <= columns.size
  decreases end
  claim total_of(stored(offsets, columns, values)[..end], row, column)
    == column_total(columns, values, offsets[row], min(end, offsets[row + 1]), column)
  claim identical(
    sum_in_order(stored(offsets, columns, values)[..end], row, column),
    column_sum(columns, values, offsets[row], min(end, offsets[row + 1]), column),
  )

  if end > 0 {
    total_so_far(offsets, columns, values, end - 1, row, column)
    prove (row_at(offsets, end - 1) == row) == (offsets[row] <= end - 1 < offsets[row + 1])
  }
}

// Sorting entries into rows changes no coordinate's total, and no row's columns.
proof fn sorting_keeps_totals<V: Value>(
  offsets: [Int],
  columns: [u32],
  values: [V],
  given: [Cell<V>],
  row: Int,
) {
  require values.size == columns.size,
    are_offsets(offsets, columns.size),
    0 <= row < offsets.size - 1
  require is_permutation(stored(offsets, columns, values), given)

  spec (start, end) = (offsets[row], offsets[row + 1])
  claim every column in 0..1 << 32 {
    column_total(columns, values, start, end, column) == total_of(given, row, column)
  }

  claim every at in start..end { has_entry(given, row, columns[at]) }
  claim every cell in given {
    cell.row != row or any at in start..end { columns[at] == cell.column }
  }

  sorted = stored(offsets, columns, values)
  prove every column in 0..1 << 32 {
    column_total(columns, values, start, end, column) == total_of(given, row, column)
  } by {
    total_so_far(offsets, columns, values, columns.size, row, column)
    prove total_of(sorted, row, column) == total_of(given, row, column)
  }

  permutation_has_same_items(sorted, given)
  prove every at in start..end { sorted[at].row == row and sorted[at].column == columns[at] }
}

proof fn sorting_keeps_sums<V: Value>(
  offsets: [Int],
  columns: [u32],
  values: [V],
  given: [Cell<V>],
  row: Int,
) {
  require values.size == columns.size,
    are_offsets(offsets, columns.size),
    0 <= row < offsets.size - 1
  require is_permutation(stored(offsets, columns, values), given)
  claim every column in 0..1 << 32 {
    is_a_sum(
      column_sum(columns, values, offsets[row], offsets[row + 1], column),
      given,
      row,
      column,
    )
  } by {
    total_so_far(offsets, columns, values, columns.size, row, column)

    // The order that gives this sum is the one that sorting left.
    any_order_gives_a_sum(stored(offsets, columns, values), given, row, column)
  }
}

pub proof fn combining_gives_totals<V: Value>(
  offsets: [Int],
  columns: [u32],
  values: [V],
  sorted_offsets: [Int],
  sorted_columns: [u32],
  sorted_values: [V],
  given: [Cell<V>],
) {
  require sorted_values.size == sorted_columns.size, are_sorted(sorted_offsets, sorted_columns)
  require is_permutation(stored(sorted_offsets, sorted_columns, sorted_values), given)
  require are_combined(offsets, columns, values, sorted_offsets, sorted_columns, sorted_values)
  claim are_totals(offsets, columns, values, given)

  prove every row in 0..offsets.size - 1 {
    is_row_of_totals(
      columns[offsets[row]..offsets[row + 1]],
      values[offsets[row]..offsets[row + 1]],
      row,
      given,
    )
  } by {
    sorting_keeps_totals(sorted_offsets, sorted_columns, sorted_values, given, row)
    sorting_keeps_sums(sorted_offsets, sorted_columns, sorted_values, given, row)
  }
}

pub proof fn overflow_is_real<V: Value>(
  offsets: [Int],
  columns: [u32],
  values: [V],
  given: [Cell<V>],
  row: u32,
  column: u32,
) {
  require values.size == columns.size,
    are_offsets(offsets, columns.size),
    is_permutation(stored(offsets, columns, values), given)
  require is_first_overflow(offsets, columns, values, row, column)
  claim overflows_first(given, row, column)

  prove every other_row in 0..row + 1 {
    every other in 0..1 << 32 {
      column_total(columns, values, offsets[other_row], offsets[other_row + 1], other)
        == total_of(given, other_row, other)
    }
  } by {
    sorting_keeps_totals(offsets, columns, values, given, other_row)
  }
}

// Rows of totals make a sound matrix, once what's left after them is cut off.
pub proof fn totals_are_sound<V: Value>(
  offsets: [Int],
  columns: [u32],
  values: [V],
  given: [Cell<V>],
  column_count: Int,
) {
  require offsets.first() == 0,
    are_totals(offsets, columns, values, given),
    every cell in given { cell.column < column_count }

  spec (rows, size) = (offsets.size - 1, offsets[offsets.size - 1])
  claim 0 <= size <= min(columns.size, values.size),
    is_sound(offsets, columns[..size], rows, column_count)

  prove every row in 1..offsets.size {
    0 <= offsets[row - 1] <= offsets[row] <= min(columns.size, values.size)
  }

  sorted_offsets(offsets, size)
  prove every row in 0..rows {
    is_row(columns[..size], offsets[row], offsets[row + 1], column_count)
  } by {
    (start, end) = (offsets[row], offsets[row + 1])
    prove is_row_of_totals(columns[start..end], values[start..end], row, given)
    prove every at in start..end { columns[at] == columns[start..end][at - start] }
  }
}

// No two of a sound matrix's entries share a coordinate.
pub proof fn coordinates_rise(offsets: [Int], columns: [u32], column_count: Int) {
  require is_sound(offsets, columns, offsets.size - 1, column_count)
  claim every later in 0..columns.size {
    every earlier in 0..later {
      row_at(offsets, earlier) < row_at(offsets, later)
        or (row_at(offsets, earlier) == row_at(offsets, later)
          and columns[earlier] < columns[later])
    }
  }

  prove every later in 0..columns.size {
    every earlier in offsets[row_at(offsets, later)]..later { columns[earlier] < columns[later] }
  } by {
    last_is_largest(columns, offsets[row_at(offsets, later)], later)
  }
}

proof fn last_is_largest(columns: [u32], start: Int, last: Int) {
  require start <= last, rises(columns, start, last + 1)
  decreases last - start
  claim every at in start..last { columns[at] < columns[last] }

  if start < last { last_is_largest(columns, start, last - 1) }
}

// A sorted transpose has no duplicates, since the matrix had none.
pub proof fn transpose_is_sound<V: Value>(
  offsets: [Int],
  columns: [u32],
  values: [V],
  old_offsets: [Int],
  old_columns: [u32],
  old_values: [V],
) {
  spec (now, before) =
    (stored(offsets, columns, values), mirrored(stored(old_offsets, old_columns, old_values)))

  require is_sound(old_offsets, old_columns, old_offsets.size - 1, offsets.size - 1),
    old_values.size == old_columns.size
  require values.size == columns.size, are_sorted(offsets, columns), is_permutation(now, before)

  claim is_sound(offsets, columns, offsets.size - 1, old_offsets.size - 1)

  coordinates_rise(old_offsets, old_columns, offsets.size - 1)
  prove before.all_distinct(cell => (cell.row, cell.column))
  permutation_distinct(now, before, cell => (cell.row, cell.column))
  permutation_all(now, before, cell => cell.column < old_offsets.size - 1)
  prove every at in 1..now.size {
    now[at - 1].row != now[at].row or now[at - 1].column != now[at].column
  }

  prove every row in 0..offsets.size - 1 {
    every at in offsets[row]..offsets[row + 1] {
      now[at].row == row and now[at].column == columns[at]
    }
  }
}
