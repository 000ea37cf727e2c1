// The invariants and lemmas for merging all of the rows.

part of merge

spec fn are_cuts(cuts: [Int], first: Int, end: Int) -> Bool {
  cuts.size >= 2
    and cuts[0] == first
    and cuts[cuts.size - 1] == end
    and every later in 0..cuts.size {
      every earlier in 0..later + 1 { first <= cuts[earlier] <= cuts[later] <= end }
    }
}

spec fn gap_for<V: Value>(stored: Rows<V>, batch: Rows<V>, row: Int) -> Int {
  new_count(stored.at(row).columns, batch.at(row).columns, batch.at(row).columns.size)
}

// The sum of the gaps before each row, and then of them all.
spec fn running_totals(gaps: [Size]) -> [Int] {
  claim result.size == gaps.size + 1, are_offsets(result, gaps.sum())
  claim every row, gap in gaps { result[row + 1] == result[row] + gap }

  if gaps.size == 0 { [0] } else { running_totals(gaps[..gaps.size - 1]) + [gaps.sum()] }
}

// The entries at start..end are in the other lists too, `shift` places further on.
spec fn is_copied_to<V: Value>(
  given: Rows<V>,
  columns: [u32],
  values: [V],
  start: Int,
  end: Int,
  shift: Int,
) -> Bool {
  every at in start + shift..end + shift {
    columns[at] == given.columns[at - shift] and identical(values[at], given.values[at - shift])
  }
}

// The row's stretch has a gap, and then the entries that it was given.
spec fn has_behind_gap<V: Value>(opened: Rows<V>, row: Int, gap: Int, given: Rows<V>) -> Bool {
  (start, end) = (given.offsets[row], given.offsets[row + 1])
  shift = opened.offsets[row + 1] - end
  opened.offsets[row] + gap == start + shift
    and is_copied_to(given, opened.columns, opened.values, start, end, shift)
}

// The rows at first..end exist, and have `size` entries between them.
spec fn are_stretches<V: Value>(
  offsets: [Int],
  gaps: [Size],
  batch: Rows<V>,
  first: Int,
  end: Int,
  size: Int,
) -> Bool {
  batch.agree()
    and offsets.size == batch.offsets.size == gaps.size + 1
    and 0 <= first <= end <= gaps.size
    and are_offsets(offsets, offsets[gaps.size])
    and size == offsets[end] - offsets[first]
}

spec fn part_of<V: Value>(entries: Row<V>, start: Int, end: Int) -> Row<V> {
  Row { columns: entries.columns[start..end], values: entries.values[start..end] }
}

// The rows at first..end are merged. `now` and `before` have their entries, from the first one's
// on.
spec fn are_merged<V: Value>(
  now: Row<V>,
  before: Row<V>,
  offsets: [Int],
  gaps: [Size],
  batch: Rows<V>,
  first: Int,
  end: Int,
) -> Bool {
  every row in first..end {
    (from, to) = (offsets[row] - offsets[first], offsets[row + 1] - offsets[first])
    has_merged(part_of(now, from, to), part_of(before, from, to), gaps[row], batch.at(row))
  }
}

proof fn row_is_added<V: Value>(
  merged: Rows<V>,
  opened: Rows<V>,
  stored: Rows<V>,
  batch: Rows<V>,
  row: Int,
  gap: Int,
) {
  require can_add(stored, batch), merged.agree(), opened.agree()
  require merged.offsets.size == opened.offsets.size == batch.offsets.size,
    0 <= row < batch.offsets.size - 1
  require gap == gap_for(stored, batch, row), has_behind_gap(opened, row, gap, stored)
  require has_merged(merged.at(row), opened.at(row), gap, batch.at(row))
  claim is_sum_of(merged.at(row), stored.at(row), batch.at(row))

  prove opened.at(row).columns[gap..] == stored.at(row).columns
  prove identical(opened.at(row).values[gap..], stored.at(row).values)
}
