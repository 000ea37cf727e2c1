// Passes over sorted rows that combine duplicates and close the gaps.
// Row r is at offsets[r]..offsets[r + 1].
import ./value { Value, sum_fits }

// Returns the row and column of the first duplicates whose sum doesn't fit their type.
pub fn find_overflow<V: Value>(offsets: [Int], columns: [u32], values: [V]) -> (u32, u32)? {
  claim never allocates

  if not V.can_overflow { return none }

  var start = 0
  for row, row_end in offsets[1..] {
    while start < row_end {
      var end = start + 1
      while end < row_end and columns[end] == columns[start] { end += 1 }
      if end > start + 1 and not sum_fits(values[start..end]) { return (u32(row), columns[start]) }
      start = end
    }
  }

  none
}

// Replaces each run of duplicates with its sum. Sums wrap, so ask `find_overflow` first.
pub fn combine_duplicates<V: Value>(edit offsets: [Int], edit columns: [u32], edit values: [V]) {
  require values.size == columns.size
  claim never allocates

  var start = 0, kept = 0
  for edit end in offsets[1..] {
    var previous_column = -1, sum = V.zero
    for at in start..end {
      // Runs have no pattern that a branch could predict, so every partial sum is stored.
      column = columns[at]
      is_new = column != previous_column
      kept += Int(is_new)
      sum = [sum, V.zero][Int(is_new)].plus(values[at])
      columns[kept - 1] = column
      values[kept - 1] = sum
      previous_column = column
    }

    start = replace(edit end, kept)
  }
}
