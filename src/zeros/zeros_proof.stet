// How far the removal of zeros has got, and the lemmas that carry that from one step to the next.

part of zeros

// The number of rows that end by position `at`.
spec fn rows_done<V: Value>(given: Rows<V>, at: Int) -> Int {
  opaque

  claim 0 <= result <= max(given.offsets.size - 1, 0)
  claim if given.agree() {
    every row in 1..given.offsets.size { (given.offsets[row] <= at) == (row <= result) }
  }

  if given.offsets.size == 0 { return 0 }
  given.offsets[1..].find_where(end => end > at) else (given.offsets.size - 1)
}

// The entries before `at` are done, and left `kept` of them. The others haven't been touched.
spec fn has_reached<V: Value>(
  given: Rows<V>,
  at: Int,
  kept: Int,
  columns: [u32],
  values: [V],
) -> Bool {
  columns.size == values.size == given.columns.size == given.values.size
    and are_kept(given, 0, at, columns, values)
    and kept == kept_before(given, at)
    and every later in at..values.size {
      columns[later] == given.columns[later] and identical(values[later], given.values[later])
    }
}

// The offsets up to that of `row` are done, and the others haven't been touched.
spec fn has_reached_row<V: Value>(given: Rows<V>, row: Int, offsets: [Int]) -> Bool {
  offsets.size == given.offsets.size and every i, offset in offsets {
    offset == if i <= row { kept_before(given, given.offsets[i]) } else { given.offsets[i] }
  }
}

// The output is what's left of the entries at start..end, and of the rows that end among them.
spec fn has_share<V: Value>(given: Rows<V>, start: Int, end: Int, output: Output<V>) -> Bool {
  (first, first_row) = (kept_before(given, start), rows_done(given, start) + 1)
  output.columns.size == output.values.size == kept_before(given, end) - first
    and are_kept(given, start, end, output.columns, output.values)
    and output.ends.size == rows_done(given, end) - rows_done(given, start)
    and every row in first_row..rows_done(given, end) + 1 {
      output.ends[row - first_row] == kept_before(given, given.offsets[row]) - first
    }
}

// Each of the first few shares is written where its entries and its rows belong.
proof fn shares_line_up<V: Value>(
  given: Rows<V>,
  cuts: [Int],
  outputs: [read Output<V>],
  count: Int,
) {
  require 0 <= count <= outputs.size, cuts.size == outputs.size + 1
  require every k, output in outputs { has_share(given, cuts[k], cuts[k + 1], output) }
  decreases count
  claim every k in 0..count + 1 {
    entries_before(outputs, k) == kept_before(given, cuts[k]) - kept_before(given, cuts[0])
      and rows_before(outputs, k) == rows_done(given, cuts[k]) - rows_done(given, cuts[0])
  }

  if count > 0 { shares_line_up(given, cuts, outputs, count - 1) }
}

// What's left of a row still rises.
proof fn row_stays_sound<V: Value>(
  given: Rows<V>,
  columns: [u32],
  values: [V],
  start: Int,
  end: Int,
  limit: Int,
) {
  require given.agree(), are_kept(given, 0, given.values.size, columns, values)
  require columns.size == kept_before(given, given.values.size),
    is_row(given.columns, start, end, limit)
  decreases end - start
  claim is_row(columns, kept_before(given, start), kept_before(given, end), limit)

  if start < end {
    row_stays_sound(given, columns, values, start, end - 1, given.columns[end - 1])
  }
}

pub proof fn stays_sound<V: Value>(
  given: Rows<V>,
  left: Rows<V>,
  row_count: Int,
  column_count: Int,
) {
  require given.agree(),
    is_without_zeros(left, given),
    is_sound(given.offsets, given.columns, row_count, column_count)
  claim is_sound(left.offsets, left.columns, row_count, column_count)

  prove every row in 0..row_count {
    is_row(left.columns, left.offsets[row], left.offsets[row + 1], column_count)
  } by {
    row_stays_sound(
      given,
      left.columns,
      left.values,
      given.offsets[row],
      given.offsets[row + 1],
      column_count,
    )
  }
}
