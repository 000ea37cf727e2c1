// What it means for compressed rows to be sound.

part pattern_proof

// The offsets run from 0 to the number of entries, and never fall.
pub spec fn are_offsets(offsets: [Int], size: Int) -> Bool {
  offsets.size > 0
    and offsets[0] == 0
    and offsets[offsets.size - 1] == size
    and every later in 0..offsets.size {
      every earlier in 0..later + 1 { 0 <= offsets[earlier] <= offsets[later] <= size }
    }
}

pub spec fn never_falls(columns: [u32], start: Int, end: Int) -> Bool {
  0 <= start <= end <= columns.size and every later in start..end {
    every earlier in start..later { columns[earlier] <= columns[later] }
  }
}

pub spec fn rises(columns: [u32], start: Int, end: Int) -> Bool {
  0 <= start <= end <= columns.size and every at in start + 1..end { columns[at - 1] < columns[at] }
}

// The rows are in order, but may have duplicates.
pub spec fn are_sorted(offsets: [Int], columns: [u32]) -> Bool {
  are_offsets(offsets, columns.size)
    and every row in 0..offsets.size - 1 { never_falls(columns, offsets[row], offsets[row + 1]) }
}

// The columns at start..end rise strictly, and are inside the matrix.
pub spec fn is_row(columns: [u32], start: Int, end: Int, column_count: Int) -> Bool {
  rises(columns, start, end) and every at in start..end { columns[at] < column_count }
}

pub spec fn is_sound(offsets: [Int], columns: [u32], row_count: Int, column_count: Int) -> Bool {
  offsets.size == row_count + 1
    and are_offsets(offsets, columns.size)
    and every row in 0..row_count {
      is_row(columns, offsets[row], offsets[row + 1], column_count)
    }
}
