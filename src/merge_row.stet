// Adds a row of a batch to the same row of a matrix. Both are sorted by column, and only the
// batch's may have duplicates.
import ./value { Value, add_to }

pub data Row<V: Value> { columns: [u32], values: [V] } where columns.size == values.size

// How many of the batch's columns aren't stored, counting each once.
pub fn count_new(stored: [u32], batch: [u32]) -> Size {
  var count: Size = 0, next: Size = 0, previous = -1
  for column in batch {
    while next < stored.size and stored[next] <= column {
      previous = stored[next]
      next += 1
    }

    count += Int(column != previous)
    previous = column
  }

  count
}

// Returns the first column whose stored value and batch entries have a total that doesn't fit.
pub fn find_overflow<V: Value>(stored: Row<V>, batch: Row<V>) -> u32? {
  var next: Size = 0, previous = -1, sum = V.zero, carries = 0
  for at, column in batch.columns {
    if column != previous {
      if carries != 0 { break }

      while next < stored.columns.size and stored.columns[next] < column { next += 1 }
      sum = if stored.columns.get(next) == column { stored.values[next] } else { V.zero }
      previous = column
    }

    carries += sum.carry(batch.values[at])
    add_to(edit sum, batch.values[at])
  }

  if carries == 0 { none } else { u32(previous) }
}

// The stored entries come after a gap, which has just enough room for the batch's new columns. Sums
// wrap, so ask `find_overflow` first.
pub fn merge<V: Value>(edit columns: [u32], edit values: [V], gap: Size, batch: Row<V>) {
  require gap <= columns.size, values.size == columns.size

  var written: Size = 0, next = gap, previous = -1
  for at, column in batch.columns {
    while next < columns.size and columns[next] <= column {
      previous = columns[next]
      columns[written] = columns[next]
      values[written] = values[next]
      written += 1
      next += 1
    }

    if column == previous {
      add_to(edit values[written - 1], batch.values[at])
    } else {
      // This isn't added to zero, which would alter the bits of a signaling NaN.
      columns[written] = column
      values[written] = batch.values[at]
      written += 1
      previous = column
    }
  }
}
