// Adds a row of a batch to the same row of a matrix. Both are sorted by column, and only the
// batch's may have duplicates.

part merge_row_proof

import ../common/compressed { Row, are_rising }
import ../specs/ordered_sums { integer_in }
import ../specs/pattern { never_falls }
import ../values/value {
  Value, add_counting, add_to, carried, fits, is_integer, justifies_overflow, modulus,
}

pub spec fn can_merge(stored: [u32], batch: [u32]) -> Bool {
  are_rising(stored, stored.size) and never_falls(batch, 0, batch.size)
}

// How many of the batch's columns before `end` aren't stored, counting each once.
pub spec fn new_count(stored: [u32], batch: [u32], end: Int) -> Int {
  decreases max(end, 0)
  claim result >= 0

  if not 0 < end <= batch.size { return 0 }
  is_new = (every column in stored { column != batch[end - 1] })
    and every at in 0..end - 1 { batch[at] != batch[end - 1] }
  new_count(stored, batch, end - 1) + Int(is_new)
}

pub fn count_new(stored: [u32], batch: [u32]) -> Size {
  claim if can_merge(stored, batch) { result == new_count(stored, batch, batch.size) }
  claim never allocates

  var count: Size = 0, next: Size = 0, previous = -1
  for at, column in batch {
    invariant next <= stored.size, previous == if at == 0 { -1 } else { batch[at - 1] }
    invariant if can_merge(stored, batch) {
      count == new_count(stored, batch, at) and is_cut_after(stored, next, previous)
    }

    spec (first, before) = (next, previous)
    while next < stored.size and stored[next] <= column {
      invariant first <= next <= stored.size
      invariant if next == first {
        previous == before
      } else {
        previous == stored[next - 1] <= column
      }

      previous = stored[next]
      next += 1
    }

    count += Int(column != previous)
    previous = column
  }

  count
}

// The true total of a column's stored value and its entries in the batch.
pub spec fn total_with<V: Value>(stored: Row<V>, batch: Row<V>, column: Int) -> Int {
  integer_in(stored.get(column)) + batch.total(batch.columns.size, column)
}

pub spec fn sum_fits<V: Value>(stored: Row<V>, batch: Row<V>, column: Int) -> Bool {
  fits<V>(total_with(stored, batch, column))
}

// The total in this column doesn't fit, and those before it do. With none, they all fit.
pub spec fn is_first_overflow<V: Value>(stored: Row<V>, batch: Row<V>, overflow: u32?) -> Bool {
  match overflow {
    some(column) => justifies_overflow<V>(total_with(stored, batch, column))
      and every earlier in 0..column { sum_fits(stored, batch, earlier) }
    none => every column in 0..1 << 32 { sum_fits(stored, batch, column) }
  }
}

// Returns the first column whose stored value and batch entries have a total that doesn't fit.
pub fn find_overflow<V: Value>(stored: Row<V>, batch: Row<V>) -> u32? {
  spec applies = is_integer<V>() and can_merge(stored.columns, batch.columns)
  claim if applies { is_first_overflow(stored, batch, result) }
  claim never allocates

  var next: Size = 0, previous = -1, sum = V.zero, carries = V.Carries.of(0)
  for at, column in batch.columns {
    invariant next <= stored.columns.size, at > 0 or carries.are_zero()
    invariant previous == if at == 0 { -1 } else { batch.columns[at - 1] }
    invariant if applies {
      every passed in 0..next { stored.columns[passed] < previous }
    }

    invariant if applies {
      every earlier in 0..previous { sum_fits(stored, batch, earlier) }
    }

    invariant if applies {
      sum.as_integer() + carried<V>(carries) * modulus<V>()
        == integer_in(stored.get(previous)) + batch.total(at, previous)
    }

    if column != previous {
      proof if applies { totals_are_final(batch, at, batch.columns.size) }
      prove if applies {
        (carried<V>(carries) == 0) == sum_fits(stored, batch, previous)
      }

      if not carries.are_zero() { return u32(previous) }

      prove if applies {
        every skipped in previous + 1..column { sum_fits(stored, batch, skipped) }
      }

      while next < stored.columns.size and stored.columns[next] < column {
        invariant next <= stored.columns.size
        invariant if applies {
          every passed in 0..next { stored.columns[passed] < column }
        }

        next += 1
      }

      sum = if stored.columns.get(next) == column { stored.values[next] } else { V.zero }
      previous = column
      prove if applies {
        sum.as_integer() == integer_in(stored.get(column)) and batch.total(at, column) == 0
      }
    }

    add_counting(edit sum, edit carries, batch.values[at])
  }

  prove if applies {
    (carried<V>(carries) == 0) == sum_fits(stored, batch, previous)
  }

  if carries.are_zero() { none } else { u32(previous) }
}

// Each column has what was stored there, with the batch's entries added to it in order.
pub spec fn is_sum_of<V: Value>(sum: Row<V>, stored: Row<V>, batch: Row<V>) -> Bool {
  are_rising(sum.columns, sum.columns.size) and every column in 0..1 << 32 {
    identical(sum.get(column), batch.added_to(stored.get(column), batch.columns.size, column))
  }
}

// If `before` had the right gap in front of its entries, this is their sum with the batch.
pub spec fn has_merged<V: Value>(now: Row<V>, before: Row<V>, gap: Int, batch: Row<V>) -> Bool {
  opaque

  if not 0 <= gap <= before.columns.size { return false }
  stored = Row { columns: before.columns[gap..], values: before.values[gap..] }
  if can_merge(stored.columns, batch.columns)
      and gap == new_count(stored.columns, batch.columns, batch.columns.size) {
    is_sum_of(now, stored, batch)
  }
}

// The stored entries come after a gap, which has just enough room for the batch's new columns. Sums
// wrap, so ask `find_overflow` first.
pub fn merge<V: Value>(edit columns: [u32], edit values: [V], gap: Size, batch: Row<V>) {
  require gap <= columns.size, values.size == columns.size
  claim has_merged(
    Row { columns, values },
    Row { columns: old columns, values: old values },
    gap,
    batch,
  )
  claim never allocates

  spec stored = Row { columns: (old columns)[gap..], values: (old values)[gap..] }
  spec applies = can_merge(stored.columns, batch.columns)
    and gap == new_count(stored.columns, batch.columns, batch.columns.size)
  var written: Size = 0, next = gap, previous = -1
  for at, column in batch.columns {
    invariant gap <= next <= columns.size,
      previous == if at == 0 { -1 } else { batch.columns[at - 1] }
    invariant if applies {
      written == next - gap + new_count(stored.columns, batch.columns, at)
    }

    invariant if applies { is_cut_after(stored.columns, next - gap, previous) }
    invariant if applies { are_waiting(columns, values, next, gap, stored) }
    invariant if applies { ends_with(columns, written, previous) }
    invariant if applies { are_written(columns, values, written, stored, batch, at) }
    invariant if applies { none_is_missed(columns, written, stored.columns, next - gap) }
    invariant if applies { none_is_missed(columns, written, batch.columns, at) }

    proof new_count_grows(stored.columns, batch.columns, at + 1, batch.columns.size)
    while next < columns.size and columns[next] <= column {
      invariant gap <= next <= columns.size
      invariant if applies {
        previous <= column and (at == 0 or batch.columns[at - 1] <= previous)
      }

      invariant if applies {
        written == next - gap + new_count(stored.columns, batch.columns, at)
      }

      invariant if applies { is_cut_after(stored.columns, next - gap, previous) }
      invariant if applies { are_waiting(columns, values, next, gap, stored) }
      invariant if applies { ends_with(columns, written, previous) }
      invariant if applies { are_written(columns, values, written, stored, batch, at) }
      invariant if applies { none_is_missed(columns, written, stored.columns, next - gap) }
      invariant if applies { none_is_missed(columns, written, batch.columns, at) }

      previous = columns[next]
      prove if applies {
        identical(batch.added_to(stored.get(previous), at, previous), some(values[next]))
      }

      columns[written] = columns[next]
      values[written] = values[next]
      written += 1
      next += 1
    }

    if column == previous {
      add_to(edit values[written - 1], batch.values[at])
    } else {
      prove if applies {
        stored.get(column) is none and batch.added_to(none, at, column) is none
      }

      // This isn't added to zero, which would alter the bits of a signaling NaN.
      columns[written] = column
      values[written] = batch.values[at]
      written += 1
      previous = column
    }
  }

  proof if applies {
    rest_is_in_place(Row { columns, values }, written, gap, stored, batch)
  }
}
