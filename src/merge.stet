// Adds a sorted batch to a matrix's compressed rows, within their own lists.
//
// Each row's new columns are counted, and the stored entries move up to leave a gap of that size at
// the row's start. Each row is then merged within its own stretch.
import parallel
import ./lanes { lane_count }
import ./merge_row { Row, count_new }
import ./value { Value }

// The fewest of a batch's entries that are worth a job of their own. Tests pass a smaller number.
const default_share = 1 << 15

// Jobs take uneven times, so there are several for each core.
const most_jobs = 4 * lane_count

// Row r is at offsets[r]..offsets[r + 1].
pub data Rows<V: Value> { offsets: [Int], columns: [u32], values: [V] }

inline fn Rows.row(self, row: Int) -> Row<V> {
  (start, end) = (@offsets[row], @offsets[row + 1])
  Row { columns: @columns[start..end], values: @values[start..end] }
}

// Shares the entries among jobs, of which job k has the rows at cuts[k]..cuts[k + 1].
fn cut_into_jobs(offsets: [Int], share: Size) -> List<Int> {
  row_count = offsets.size - 1
  jobs = (offsets[row_count] / share).clamp(1, most_jobs)
  step = offsets[row_count] / jobs
  List.filled_by(jobs, job => offsets.partition_point(start => start < job * step)) + [row_count]
}

// Returns the row and column of the first sum that the batch would take out of its type's range.
pub fn find_overflow<V: Value>(
  stored: Rows<V>,
  batch: Rows<V>,
  share: Size = default_share,
) -> (u32, u32)? {
  if not V.can_overflow { return none }

  cuts = cut_into_jobs(batch.offsets, share)
  overflows = parallel.filled_by(cuts.size - 1, job => {
    overflow_within(stored, batch, cuts[job], cuts[job + 1])
  })

  for overflow in overflows {
    if overflow is not none { return overflow }
  }

  none
}

fn overflow_within<V: Value>(stored: Rows<V>, batch: Rows<V>, first: Int, end: Int) -> (u32, u32)? {
  for row in first..end {
    if merge_row.find_overflow(stored.row(row), batch.row(row)) is some(column) {
      return (u32(row), column)
    }
  }

  none
}

// Sums wrap, so ask `find_overflow` first.
pub fn add<V: Value>(
  edit offsets: [Int],
  edit columns: List<u32>,
  edit values: List<V>,
  batch: Rows<V>,
  share: Size = default_share,
) {
  cuts = cut_into_jobs(batch.offsets, share)
  gaps = count_gaps(Rows { offsets, columns, values }, batch, cuts)

  // The runtime grows a large list without copying it, which test/memory.stet checks.
  growth = gaps.sum()
  columns.grow_by(growth, 0)
  values.grow_by(growth, V.zero)
  open_gaps(gaps, edit offsets, edit columns, edit values)
  merge_jobs(cuts, offsets, gaps, edit columns, edit values, batch)
}

fn count_gaps<V: Value>(stored: Rows<V>, batch: Rows<V>, cuts: [Int]) -> List<Size> {
  var gaps = List<Size>.filled(batch.offsets.size - 1, 0)
  parallel.parts(edit gaps, cuts, (job, edit own_gaps) => {
    for i in 0..own_gaps.size {
      row = cuts[job] + i
      own_gaps[i] = count_new(stored.row(row).columns, batch.row(row).columns)
    }
  })

  gaps
}

// Moves the rows into the room at the lists' ends, last first, so that each entry moves once.
fn open_gaps<V: Value>(gaps: [Size], edit offsets: [Int], edit columns: [u32], edit values: [V]) {
  var end = offsets[gaps.size], shift = columns.size - end
  for row, gap in reverse gaps {
    offsets[row + 1] += shift

    // A row with no gap moves together with the one before it.
    if gap == 0 { continue }

    start = offsets[row]
    columns.copy_items(start, start + shift, end - start)
    values.copy_items(start, start + shift, end - start)
    shift -= gap
    end = start
  }
}

// Merges each job's rows on a core of its own. `columns` and `values` begin at the first job's.
fn merge_jobs<V: Value>(
  cuts: [Int],
  offsets: [Int],
  gaps: [Size],
  edit columns: [u32],
  edit values: [V],
  batch: Rows<V>,
) {
  decreases cuts.size

  first = offsets[cuts[0]]
  if cuts.size <= 2 {
    for row in cuts[0]..cuts[1] {
      (start, end) = (offsets[row] - first, offsets[row + 1] - first)
      merge_row.merge(edit columns[start..end], edit values[start..end], gaps[row], batch.row(row))
    }

    return
  }

  half = cuts.size / 2
  middle = offsets[cuts[half]] - first
  columns.edit_split(middle, (edit low_columns, edit high_columns) => {
    values.edit_split(middle, (edit low_values, edit high_values) => {
      _ = parallel.both_complete(
        // allow(deep-input): this call has half of the jobs.
        () => merge_jobs(cuts[..=half], offsets, gaps, edit low_columns, edit low_values, batch),

        // allow(deep-input): so has this one.
        () => merge_jobs(cuts[half..], offsets, gaps, edit high_columns, edit high_values, batch),
      )
    })
  })
}
