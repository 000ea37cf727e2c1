// Passes over sorted rows that combine duplicates and close the gaps.
// Row r is at offsets[r]..offsets[r + 1].

part compact_proof

import ../specs/pattern { are_sorted, never_falls, rises }
import ../values/value {
  Value, added, excess, fits, is_integer, justifies_overflow, modulus, sum_fits, total,
}

// The true sum of the values at start..end that are in one column.
pub spec fn column_total<V: Value>(
  columns: [u32],
  values: [V],
  start: Int,
  end: Int,
  column: Int,
) -> Int {
  decreases max(end - start, 0)

  if not 0 <= start < end <= min(columns.size, values.size) { return 0 }
  column_total(columns, values, start, end - 1, column)
    + if columns[end - 1] == column { values[end - 1].as_integer() } else { 0 }
}

// The same values, added to zero in order.
pub spec fn column_sum<V: Value>(
  columns: [u32],
  values: [V],
  start: Int,
  end: Int,
  column: Int,
) -> V {
  decreases max(end - start, 0)

  if not 0 <= start < end <= min(columns.size, values.size) { return V.zero }
  before = column_sum(columns, values, start, end - 1, column)
  if columns[end - 1] == column { added(before, values[end - 1]) } else { before }
}

// Each sum at start..end fits its type, for the columns below `limit`.
spec fn sums_fit<V: Value>(columns: [u32], values: [V], start: Int, end: Int, limit: Int) -> Bool {
  every column in 0..limit { fits<V>(column_total(columns, values, start, end, column)) }
}

pub spec fn is_first_overflow<V: Value>(
  offsets: [Int],
  columns: [u32],
  values: [V],
  row: Int,
  column: Int,
) -> Bool {
  0 <= row < offsets.size - 1
    and justifies_overflow<V>(column_total(columns, values, offsets[row], offsets[row + 1], column))
    and sums_fit(columns, values, offsets[row], offsets[row + 1], column)
    and every earlier in 0..row {
      sums_fit(columns, values, offsets[earlier], offsets[earlier + 1], 1 << 32)
    }
}

// The entries at start..end are sorted integers whose sums all fit.
spec fn can_combine<V: Value>(columns: [u32], values: [V], start: Int, end: Int) -> Bool {
  is_integer<V>()
    and never_falls(columns, start, end)
    and sums_fit(columns, values, start, end, 1 << 32)
}

// The entries at first..last have the columns that those given at start..end had, and no others.
// If those were sorted, each has its column's sum, which is exact for integers whose sums fit.
spec fn is_combined<V: Value>(
  columns: [u32],
  values: [V],
  first: Int,
  last: Int,
  given_columns: [u32],
  given_values: [V],
  start: Int,
  end: Int,
) -> Bool {
  0 <= first <= last <= columns.size == values.size
    and 0 <= start <= end <= given_columns.size
    and (every at in start..end { columns[first..last].has(given_columns[at]) })
    and (every at in first..last { given_columns[start..end].has(columns[at]) })
    and (if never_falls(given_columns, start, end) {
      rises(columns, first, last) and every at in first..last {
        identical(values[at], column_sum(given_columns, given_values, start, end, columns[at]))
      }
    })
    and if can_combine(given_columns, given_values, start, end) {
      every at in first..last {
        values[at].as_integer()
          == column_total(given_columns, given_values, start, end, columns[at])
      }
    }
}

// Every row is combined, and every integer is the true total of its coordinate's entries.
pub spec fn are_combined<V: Value>(
  offsets: [Int],
  columns: [u32],
  values: [V],
  given_offsets: [Int],
  given_columns: [u32],
  given_values: [V],
) -> Bool {
  offsets.size == given_offsets.size and every row in 0..offsets.size - 1 {
    (start, end) = (given_offsets[row], given_offsets[row + 1])
    is_combined(
      columns,
      values,
      offsets[row],
      offsets[row + 1],
      given_columns,
      given_values,
      start,
      end,
    ) and if is_integer<V>() { can_combine(given_columns, given_values, start, end) }
  }
}

// Replaces each run of duplicates with its sum. If a sum doesn't fit its type, this changes
// nothing, and returns the row and column of the first.
pub fn combine<V: Value>(
  edit offsets: [Int],
  edit columns: [u32],
  edit values: [V],
) -> (u32, u32)? {
  require values.size == columns.size, offsets.first() == 0
  claim offsets[0] == 0
  claim never allocates
  claim result is none or V.can_overflow
  claim if result is not none {
    offsets == old offsets and columns == old columns and identical(values, old values)
  }

  claim if are_sorted(old offsets, old columns) {
    match result {
      some((row, column)) => if is_integer<V>() {
        is_first_overflow(offsets, columns, values, row, column)
      }
      none => are_combined(offsets, columns, values, old offsets, old columns, old values)
    }
  }

  overflow = find_overflow(offsets, columns, values)
  if overflow is none { combine_duplicates(edit offsets, edit columns, edit values) }
  overflow
}

// Returns the row and column of the first duplicates whose sum doesn't fit their type.
fn find_overflow<V: Value>(offsets: [Int], columns: [u32], values: [V]) -> (u32, u32)? {
  require values.size == columns.size
  claim never allocates
  claim result is none or V.can_overflow
  claim if is_integer<V>() and are_sorted(offsets, columns) {
    match result {
      some((row, column)) => is_first_overflow(offsets, columns, values, row, column)
      none => every row in 0..offsets.size - 1 {
        sums_fit(columns, values, offsets[row], offsets[row + 1], 1 << 32)
      }
    }
  }

  if not V.can_overflow { return none }

  for row in 0..offsets.size - 1 {
    invariant if is_integer<V>() and are_sorted(offsets, columns) {
      every earlier in 0..row {
        sums_fit(columns, values, offsets[earlier], offsets[earlier + 1], 1 << 32)
      }
    }

    if overflow_in_row(columns, values, offsets[row], offsets[row + 1]) is some(column) {
      return (u32(row), column)
    }
  }

  none
}

inline fn overflow_in_row<V: Value>(columns: [u32], values: [V], start: Int, end: Int) -> u32? {
  require 0 <= start <= end <= columns.size, values.size == columns.size
  spec applies = is_integer<V>() and never_falls(columns, start, end)
  claim if applies {
    match result {
      some(column) => justifies_overflow<V>(column_total(columns, values, start, end, column))
        and sums_fit(columns, values, start, end, column)
      none => sums_fit(columns, values, start, end, 1 << 32)
    }
  }

  var at = start
  while at < end {
    invariant start <= at <= end
    invariant if applies and start < at < end { columns[at - 1] < columns[at] }
    invariant if applies {
      every done in start..at {
        fits<V>(column_total(columns, values, start, end, columns[done]))
      }
    }

    var next = at + 1
    while next < end and columns[next] == columns[at] {
      invariant at < next <= end and every same in at..next { columns[same] == columns[at] }

      next += 1
    }

    proof if applies { total_of_run(columns, values, start, end, at, next) }
    if next > at + 1 and not sum_fits(values[at..next]) {
      proof absent_columns_are_zero(columns, values, start, end)
      return columns[at]
    }

    at = next
  }

  proof absent_columns_are_zero(columns, values, start, end)
  none
}

// Replaces each run of duplicates with its sum. Sums wrap, so ask `find_overflow` first.
fn combine_duplicates<V: Value>(edit offsets: [Int], edit columns: [u32], edit values: [V]) {
  require values.size == columns.size, offsets.first() == 0
  claim offsets[0] == 0
  claim never allocates
  claim every row in 0..offsets.size - 1 {
    is_combined(
      columns,
      values,
      offsets[row],
      offsets[row + 1],
      old columns,
      old values,
      (old offsets)[row],
      (old offsets)[row + 1],
    )
  }

  var start = 0, kept = 0
  for row in 0..offsets.size - 1 {
    invariant offsets[0] == 0
    invariant 0 <= kept <= start <= columns.size, kept == offsets[row], start == (old offsets)[row]
    invariant every later in row + 1..offsets.size { offsets[later] == (old offsets)[later] }
    invariant are_same(columns, values, old columns, old values, start, columns.size)
    invariant every done in 0..row {
      offsets[done + 1] <= kept
        and is_combined(
          columns,
          values,
          offsets[done],
          offsets[done + 1],
          old columns,
          old values,
          (old offsets)[done],
          (old offsets)[done + 1],
        )
    }

    end = offsets[row + 1]
    kept = combine_row(
      edit columns,
      edit values,
      kept,
      start,
      end,
      proof_only(old columns),
      proof_only(old values),
    )
    offsets[row + 1] = kept
    start = end
  }
}

// Writes the sums of the row at start..end from `first` on, and returns where they end.
inline fn combine_row<V: Value>(
  edit columns: [u32],
  edit values: [V],
  first: Int,
  start: Int,
  end: Int,
  given_columns: ProofOnly<List<u32>>,
  given_values: ProofOnly<List<V>>,
) -> Int {
  require 0 <= first <= start <= end <= columns.size, values.size == columns.size
  proved require are_same(columns, values, given_columns, given_values, start, columns.size)
  claim first <= result <= end
  claim are_same(columns, values, old columns, old values, 0, first)
  claim are_same(columns, values, given_columns, given_values, end, columns.size)
  claim is_combined(columns, values, first, result, given_columns, given_values, start, end)

  spec applies = can_combine(given_columns, given_values, start, end)
  spec var run = start, carries = 0
  var kept = first, previous_column = -1, sum = V.zero
  for at in start..end {
    invariant first <= kept <= at,
      (kept == first) == (at == start),
      (previous_column == -1) == (at == start)
    invariant are_same(columns, values, old columns, old values, 0, first)
    invariant are_same(columns, values, given_columns, given_values, at, columns.size)
    invariant every done in start..at { columns[first..kept].has(given_columns[done]) }
    invariant every done in first..kept { given_columns[start..end].has(columns[done]) }
    invariant if never_falls(given_columns, start, end) { rises(columns, first, kept) }
    invariant if never_falls(given_columns, start, end) {
      every done in first..kept {
        identical(values[done], column_sum(given_columns, given_values, start, at, columns[done]))
      }
    }

    invariant if at > start {
      start <= run < at
        and columns[kept - 1] == previous_column
        and identical(values[kept - 1], sum)
        and (run == start or given_columns[run - 1] != previous_column)
        and every same in run..at { given_columns[same] == previous_column }
    }

    invariant if applies and at > start {
      sum.as_integer() + carries * modulus<V>() == total(given_values[run..at])
    }

    invariant if applies {
      every done in first..kept {
        (done == kept - 1 and at < end and given_columns[at] == previous_column)
          or values[done].as_integer()
            == column_total(given_columns, given_values, start, end, columns[done])
      }
    }

    // Runs have no pattern that a branch could predict, so every partial sum is stored.
    column = columns[at]
    is_new = column != previous_column
    kept += Int(is_new)
    so_far = [sum, V.zero][Int(is_new)]
    spec run = if is_new { at } else { run }
    spec carries =
      (if is_new { 0 } else { carries }) + excess<V>(so_far.as_integer() + values[at].as_integer())
    sum = so_far.plus(values[at])
    prove if applies {
      sum.as_integer() + carries * modulus<V>() == total(given_values[run..at + 1])
    }

    proof if applies and (at + 1 == end or given_columns[at + 1] != column) {
      total_of_run(given_columns, given_values, start, end, run, at + 1)
      prove fits<V>(column_total(given_columns, given_values, start, end, column))
      prove carries == 0
    }

    proof if is_new and never_falls(given_columns, start, end) {
      new_column_starts_at_zero(given_columns, given_values, start, at, column)
    }

    columns[kept - 1] = column
    values[kept - 1] = sum
    previous_column = column
  }

  kept
}
