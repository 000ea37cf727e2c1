// The invariants and lemmas for merging a row.

part of merge_row

// The columns before `cut` are just those up to `limit`.
spec fn is_cut_after(columns: [u32], cut: Int, limit: Int) -> Bool {
  every at, column in columns { (at < cut) == (column <= limit) }
}

// The stored entries from `next` on haven't been overwritten.
spec fn are_waiting<V: Value>(
  columns: [u32],
  values: [V],
  next: Int,
  gap: Int,
  stored: Row<V>,
) -> Bool {
  0 <= gap <= next
    and columns.size == values.size == stored.columns.size + gap
    and every at in next..columns.size {
      columns[at] == stored.columns[at - gap] and identical(values[at], stored.values[at - gap])
    }
}

spec fn ends_with(columns: [u32], written: Int, last: Int) -> Bool {
  are_rising(columns, written) and last == if written <= 0 { -1 } else { columns[written - 1] }
}

// Each value that's written has had the batch's entries before `end` added to it.
spec fn are_written<V: Value>(
  columns: [u32],
  values: [V],
  written: Int,
  stored: Row<V>,
  batch: Row<V>,
  end: Int,
) -> Bool {
  written <= columns.size == values.size and every at in 0..written {
    identical(batch.added_to(stored.get(columns[at]), end, columns[at]), some(values[at]))
  }
}

spec fn none_is_missed(columns: [u32], written: Int, given: [u32], end: Int) -> Bool {
  0 <= written <= columns.size
    and end <= given.size
    and every at in 0..end { columns[..written].has(given[at]) }
}

proof fn new_count_grows(stored: [u32], batch: [u32], at: Int, end: Int) {
  require 0 <= at <= end <= batch.size
  decreases end
  claim new_count(stored, batch, at) <= new_count(stored, batch, end)

  if at < end { new_count_grows(stored, batch, at, end - 1) }
}

// The entries from `at` on add nothing to the columns before theirs.
proof fn totals_are_final<V: Value>(batch: Row<V>, at: Int, end: Int) {
  require 0 <= at <= end <= batch.columns.size, at < batch.columns.size
  require never_falls(batch.columns, 0, batch.columns.size)
  decreases end
  claim every column in -1..Int(batch.columns[at]) {
    batch.total(end, column) == batch.total(at, column)
  }

  if at < end { totals_are_final(batch, at, end - 1) }
}

// Once the batch is used up, so is the gap.
proof fn rest_is_in_place<V: Value>(
  merged: Row<V>,
  written: Int,
  gap: Int,
  stored: Row<V>,
  batch: Row<V>,
) {
  spec (columns, size) = (merged.columns, batch.columns.size)
  spec last = if size == 0 { -1 } else { batch.columns[size - 1] }

  require can_merge(stored.columns, batch.columns),
    is_cut_after(stored.columns, written - gap, last)
  require are_waiting(columns, merged.values, written, gap, stored),
    ends_with(columns, written, last)
  require are_written(columns, merged.values, written, stored, batch, size)
  require none_is_missed(columns, written, stored.columns, written - gap)
  require none_is_missed(columns, written, batch.columns, size)

  claim is_sum_of(merged, stored, batch)

  prove are_rising(columns, columns.size)
  prove are_written(columns, merged.values, columns.size, stored, batch, size)
  prove every at in written - gap..stored.columns.size { columns[at + gap] == stored.columns[at] }
  prove every column in stored.columns { merged.get(column) is not none }
  prove every column in batch.columns { merged.get(column) is not none }
}

pub proof fn sum_stays_inside<V: Value>(sum: Row<V>, stored: Row<V>, batch: Row<V>, limit: Int) {
  require is_sum_of(sum, stored, batch)
  require every column in stored.columns { column < limit }
  require every column in batch.columns { column < limit }
  claim every column in sum.columns { column < limit } by {
    prove sum.get(column) is not none
    prove identical(sum.get(column), batch.added_to(stored.get(column), batch.columns.size, column))
    prove stored.get(column) is not none or batch.columns.has(column)
  }
}
