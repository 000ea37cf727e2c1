// Passes over sorted rows that combine duplicates and close the gaps.
// Row r is at offsets[r]..offsets[r + 1].
import ./pattern { are_offsets }
import ./value { Value, fits, is_integer, modulus, sum_fits, total }

// The true sum of the values at start..end that are in one column.
pub spec fn total_at<V: Value>(
  columns: [u32],
  values: [V],
  start: Int,
  end: Int,
  column: Int,
) -> Int {
  decreases max(end - start, 0)

  if not 0 <= start < end <= min(columns.size, values.size) { return 0 }
  total_at(columns, values, start, end - 1, column)
    + if columns[end - 1] == column { values[end - 1].as_integer() } else { 0 }
}

pub spec fn never_falls(columns: [u32], start: Int, end: Int) -> Bool {
  0 <= start <= end <= columns.size and every later in start..end {
    every earlier in start..later { columns[earlier] <= columns[later] }
  }
}

pub spec fn are_sorted(offsets: [Int], columns: [u32]) -> Bool {
  are_offsets(offsets, columns.size)
    and every row in 0..offsets.size - 1 { never_falls(columns, offsets[row], offsets[row + 1]) }
}

// Each sum at start..end fits its type, for the columns below `limit`.
pub spec fn sums_fit<V: Value>(
  columns: [u32],
  values: [V],
  start: Int,
  end: Int,
  limit: Int,
) -> Bool {
  every column in 0..limit { fits<V>(total_at(columns, values, start, end, column)) }
}

// Returns the row and column of the first duplicates whose sum doesn't fit their type.
pub fn find_overflow<V: Value>(offsets: [Int], columns: [u32], values: [V]) -> (u32, u32)? {
  require values.size == columns.size
  claim never allocates
  claim if is_integer<V>() and are_sorted(offsets, columns) {
    match result {
      some((row, column)) => row < offsets.size - 1
        and not fits<V>(total_at(columns, values, offsets[row], offsets[row + 1], column))
        and sums_fit(columns, values, offsets[row], offsets[row + 1], column)
        and every earlier in 0..row {
          sums_fit(columns, values, offsets[earlier], offsets[earlier + 1], 1 << 32)
        }
      none => every row in 0..offsets.size - 1 {
        sums_fit(columns, values, offsets[row], offsets[row + 1], 1 << 32)
      }
    }
  }

  if not V.can_overflow { return none }

  for row in 0..offsets.size - 1 {
    invariant if is_integer<V>() and are_sorted(offsets, columns) {
      every earlier in 0..row {
        sums_fit(columns, values, offsets[earlier], offsets[earlier + 1], 1 << 32)
      }
    }

    if overflow_in_row(columns, values, offsets[row], offsets[row + 1]) is some(column) {
      return (u32(row), column)
    }
  }

  none
}

inline fn overflow_in_row<V: Value>(columns: [u32], values: [V], start: Int, end: Int) -> u32? {
  require 0 <= start <= end <= columns.size, values.size == columns.size
  spec applies = is_integer<V>() and never_falls(columns, start, end)
  claim if applies {
    match result {
      some(column) => not fits<V>(total_at(columns, values, start, end, column))
        and sums_fit(columns, values, start, end, column)
      none => sums_fit(columns, values, start, end, 1 << 32)
    }
  }

  var at = start
  while at < end {
    invariant start <= at <= end
    invariant if applies and start < at < end { columns[at - 1] < columns[at] }
    invariant if applies {
      every done in start..at {
        fits<V>(total_at(columns, values, start, end, columns[done]))
      }
    }

    var next = at + 1
    while next < end and columns[next] == columns[at] {
      invariant at < next <= end and every same in at..next { columns[same] == columns[at] }

      next += 1
    }

    proof if applies { total_of_run(columns, values, start, end, at, next) }
    if next > at + 1 and not sum_fits(values[at..next]) {
      proof absent_columns_are_zero(columns, values, start, end)
      return columns[at]
    }

    at = next
  }

  proof absent_columns_are_zero(columns, values, start, end)
  none
}

proof fn absent_columns_are_zero<V: Value>(columns: [u32], values: [V], start: Int, end: Int) {
  require 0 <= start <= end <= columns.size
  decreases end - start
  claim every column in 0..1 << 32 {
    total_at(columns, values, start, end, column) == 0
      or any at in start..end { columns[at] == column }
  }

  if start < end { absent_columns_are_zero(columns, values, start, end - 1) }
}

// If a column's entries are just those at first..next, their sum is its total.
proof fn total_of_run<V: Value>(
  columns: [u32],
  values: [V],
  start: Int,
  end: Int,
  first: Int,
  next: Int,
) {
  require 0 <= start <= first < next <= end <= columns.size, values.size == columns.size
  require every at in start..end { (columns[at] == columns[first]) == (first <= at < next) }
  decreases end
  claim total_at(columns, values, start, end, columns[first]) == total(values[first..next])

  if end > first + 1 {
    total_of_run(columns, values, start, end - 1, first, min(next, end - 1))
  } else {
    absent_columns_are_zero(columns, values, start, first)
  }
}

// Replaces each run of duplicates with its sum. Sums wrap, so ask `find_overflow` first.
pub fn combine_duplicates<V: Value>(edit offsets: [Int], edit columns: [u32], edit values: [V]) {
  require values.size == columns.size
  claim never allocates

  var start = 0, kept = 0
  for edit end in offsets[1..] {
    var previous_column = -1, sum = V.zero
    for at in start..end {
      // Runs have no pattern that a branch could predict, so every partial sum is stored.
      column = columns[at]
      is_new = column != previous_column
      kept += Int(is_new)
      sum = [sum, V.zero][Int(is_new)].plus(values[at])
      columns[kept - 1] = column
      values[kept - 1] = sum
      previous_column = column
    }

    start = replace(edit end, kept)
  }
}
