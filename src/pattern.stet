// What it means for compressed rows to be sound, and a quick check of that.
import parallel

// Fewer entries than this aren't worth sharing out.
const min_shared = 1 << 16

// This is fixed, so that the answers take no more memory for more rows.
const job_count = 256

// The offsets run from 0 to the number of entries, and never fall.
pub spec fn are_offsets(offsets: [Int], size: Int) -> Bool {
  offsets.size > 0
    and offsets[0] == 0
    and offsets[offsets.size - 1] == size
    and every later in 0..offsets.size {
      every earlier in 0..later + 1 { 0 <= offsets[earlier] <= offsets[later] <= size }
    }
}

pub proof fn sorted_offsets(offsets: [Int], size: Int) {
  require offsets.first() == 0,
    offsets.last() == size,
    every i in 1..offsets.size { offsets[i - 1] <= offsets[i] }
  decreases offsets.size
  claim are_offsets(offsets, size)

  if offsets.size > 1 {
    sorted_offsets(offsets[..offsets.size - 1], offsets[offsets.size - 2])
  }
}

pub spec fn never_falls(columns: [u32], start: Int, end: Int) -> Bool {
  0 <= start <= end <= columns.size and every later in start..end {
    every earlier in start..later { columns[earlier] <= columns[later] }
  }
}

// The rows are in order, but may have duplicates.
pub spec fn are_sorted(offsets: [Int], columns: [u32]) -> Bool {
  are_offsets(offsets, columns.size)
    and every row in 0..offsets.size - 1 { never_falls(columns, offsets[row], offsets[row + 1]) }
}

// The columns at start..end rise strictly, and are inside the matrix.
pub spec fn is_row(columns: [u32], start: Int, end: Int, column_count: Int) -> Bool {
  0 <= start <= end <= columns.size
    and (every at in start + 1..end { columns[at - 1] < columns[at] })
    and every at in start..end { columns[at] < column_count }
}

pub spec fn is_sound(offsets: [Int], columns: [u32], row_count: Int, column_count: Int) -> Bool {
  offsets.size == row_count + 1
    and are_offsets(offsets, columns.size)
    and every row in 0..row_count {
      is_row(columns, offsets[row], offsets[row + 1], column_count)
    }
}

// Sorting isn't proved, so what it makes is checked. Only a bug in this package can fail the check.
pub fn confirm(offsets: [Int], columns: [u32], row_count: Size, column_count: Size) {
  claim is_sound(offsets, columns, row_count, column_count)

  if not passes(offsets, columns, row_count, column_count) { panic("a matrix is out of order") }
}

fn passes(offsets: [Int], columns: [u32], row_count: Size, column_count: Size) -> Bool {
  claim result == is_sound(offsets, columns, row_count, column_count)
  claim never panics

  if offsets.size != row_count + 1 { return false }
  if offsets[0] != 0 or offsets[row_count] != columns.size { return false }

  are_all_rows(offsets, columns, column_count)
}

fn are_all_rows(offsets: [Int], columns: [u32], column_count: Size) -> Bool {
  require offsets.size > 0
  claim result == every row in 0..offsets.size - 1 {
    is_row(columns, offsets[row], offsets[row + 1], column_count)
  }

  rows = offsets.size - 1
  if columns.size < min_shared { return are_rows(offsets, columns, 0, rows, column_count) }

  answers = parallel.filled_by(job_count, job => {
    are_rows(offsets, columns, job_start(job, rows), job_start(job + 1, rows), column_count)
  })

  for job, has_passed in answers {
    invariant every row in 0..job_start(job, rows) {
      is_row(columns, offsets[row], offsets[row + 1], column_count)
    }

    if not has_passed { return false }
  }

  true
}

fn job_start(job: Size, rows: Size) -> Size { min(job * (rows / job_count + 1), rows) }

simd fn are_rows(
  offsets: [Int],
  columns: [u32],
  first: Size,
  end: Size,
  column_count: Size,
) -> Bool {
  require first <= end < offsets.size
  claim result == every row in first..end {
    is_row(columns, offsets[row], offsets[row + 1], column_count)
  }

  for row in first..end {
    if not rises(columns, offsets[row], offsets[row + 1], column_count) { return false }
  }

  true
}

inline fn rises(columns: [u32], start: Int, end: Int, column_count: Size) -> Bool {
  claim result == is_row(columns, start, end, column_count)

  if not 0 <= start <= end <= columns.size { return false }
  if start == end { return true }

  var falls = false
  for at in start + 1..end { falls = falls | (columns[at - 1] >= columns[at]) }
  not falls and columns[end - 1] < column_count
}
