// The invariants and lemmas for combining duplicates.

part of compact

proof fn absent_columns_are_zero<V: Value>(columns: [u32], values: [V], start: Int, end: Int) {
  require 0 <= start <= end <= columns.size
  decreases end - start
  claim every column in 0..1 << 32 {
    column_total(columns, values, start, end, column) == 0
      or any at in start..end { columns[at] == column }
  }

  if start < end { absent_columns_are_zero(columns, values, start, end - 1) }
}

proof fn new_column_starts_at_zero<V: Value>(
  columns: [u32],
  values: [V],
  start: Int,
  end: Int,
  column: Int,
) {
  require 0 <= start <= end <= columns.size, every at in start..end { columns[at] != column }
  decreases end - start
  claim identical(column_sum(columns, values, start, end, column), V.zero)

  if start < end {
    new_column_starts_at_zero(columns, values, start, end - 1, column)
  }
}

// If a column's entries are just those at first..next, their sum is its total.
proof fn total_of_run<V: Value>(
  columns: [u32],
  values: [V],
  start: Int,
  end: Int,
  first: Int,
  next: Int,
) {
  require 0 <= start <= first < next <= end <= columns.size, values.size == columns.size
  require every at in start..end { (columns[at] == columns[first]) == (first <= at < next) }
  decreases end
  claim column_total(columns, values, start, end, columns[first]) == total(values[first..next])

  if end > first + 1 {
    total_of_run(columns, values, start, end - 1, first, min(next, end - 1))
  } else {
    absent_columns_are_zero(columns, values, start, first)
  }
}

spec fn are_same<V: Value>(
  columns: [u32],
  values: [V],
  other_columns: [u32],
  other_values: [V],
  start: Int,
  end: Int,
) -> Bool {
  0 <= start <= end <= columns.size
    and columns.size == values.size == other_columns.size == other_values.size
    and every at in start..end {
      columns[at] == other_columns[at] and identical(values[at], other_values[at])
    }
}
