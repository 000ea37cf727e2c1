// Adds a sorted batch to a matrix's compressed rows, within their own lists.
//
// Each row's new columns are counted, and the stored entries move up to leave a gap of that size at
// the row's start. Each row is then merged within its own stretch.

part merge_proof

import parallel
import ../common/compressed { Row, Rows }
import ../common/lanes { lane_count }
import ../specs/pattern { are_offsets }
import ../values/value { Value, is_integer }
import ./merge_row { can_merge, count_new, has_merged, is_first_overflow, is_sum_of, new_count }

// The fewest of a batch's entries that are worth a job of their own. Tests pass a smaller number.
const default_share = 1 << 15

// Jobs take uneven times, so there are several for each core.
const most_jobs = 4 * lane_count

pub spec fn can_add<V: Value>(stored: Rows<V>, batch: Rows<V>) -> Bool {
  stored.agree()
    and batch.agree()
    and stored.offsets.size == batch.offsets.size
    and every row in 0..batch.offsets.size - 1 {
      can_merge(stored.at(row).columns, batch.at(row).columns)
    }
}

pub spec fn rows_fit<V: Value>(stored: Rows<V>, batch: Rows<V>, first: Int, end: Int) -> Bool {
  every row in first..end { is_first_overflow(stored.at(row), batch.at(row), none) }
}

// Among the rows at first..end, this is the first coordinate whose total doesn't fit.
pub spec fn overflows_at<V: Value>(
  stored: Rows<V>,
  batch: Rows<V>,
  first: Int,
  end: Int,
  overflow: (u32, u32)?,
) -> Bool {
  (row, column) = overflow else return rows_fit(stored, batch, first, end)
  first <= row < end
    and rows_fit(stored, batch, first, row)
    and is_first_overflow(stored.at(row), batch.at(row), column)
}

pub spec fn are_sums_of<V: Value>(sums: Rows<V>, stored: Rows<V>, batch: Rows<V>) -> Bool {
  sums.agree()
    and sums.offsets.size == batch.offsets.size
    and every row in 0..sums.offsets.size - 1 {
      is_sum_of(sums.at(row), stored.at(row), batch.at(row))
    }
}

// Shares the entries among jobs, of which job k has the rows at cuts[k]..cuts[k + 1].
fn cut_into_jobs(offsets: [Int], share: Size) -> List<Int> {
  proved require offsets.size > 0, are_offsets(offsets, offsets[offsets.size - 1])
  claim are_cuts(result, 0, offsets.size - 1)

  row_count = offsets.size - 1
  jobs = (offsets[row_count] / share).clamp(1, most_jobs)
  step = offsets[row_count] / jobs
  List.filled_by(jobs, job => offsets.partition_point(start => start < job * step)) + [row_count]
}

// Returns the row and column of the first sum that the batch would take out of its type's range.
pub fn find_overflow<V: Value>(
  stored: Rows<V>,
  batch: Rows<V>,
  share: Size = default_share,
) -> (u32, u32)? {
  proved require can_add(stored, batch)
  claim result is none or V.can_overflow
  claim if is_integer<V>() {
    overflows_at(stored, batch, 0, batch.offsets.size - 1, result)
  }

  if not V.can_overflow { return none }

  cuts = cut_into_jobs(batch.offsets, share)
  overflows = parallel.filled_by(cuts.size - 1, job => {
    overflow_within(stored, batch, cuts[job], cuts[job + 1])
  })

  for job, overflow in overflows {
    invariant if is_integer<V>() { rows_fit(stored, batch, 0, cuts[job]) }

    if overflow is not none { return overflow }
  }

  none
}

fn overflow_within<V: Value>(stored: Rows<V>, batch: Rows<V>, first: Int, end: Int) -> (u32, u32)? {
  proved require can_add(stored, batch), 0 <= first <= end < batch.offsets.size
  claim if is_integer<V>() { overflows_at(stored, batch, first, end, result) }

  for row in first..end {
    invariant if is_integer<V>() { rows_fit(stored, batch, first, row) }

    if merge_row.find_overflow(stored.row(row), batch.row(row)) is some(column) {
      return (u32(row), column)
    }
  }

  none
}

// Sums wrap, so ask `find_overflow` first.
pub fn add<V: Value>(
  edit offsets: [Int],
  edit columns: List<u32>,
  edit values: List<V>,
  batch: Rows<V>,
  share: Size = default_share,
) {
  spec stored = Rows { offsets: old offsets, columns: old columns, values: old values }
  proved require can_add(stored, batch)
  claim are_sums_of(Rows { offsets, columns, values }, stored, batch)

  cuts = cut_into_jobs(batch.offsets, share)
  gaps = count_gaps(Rows { offsets, columns, values }, batch, cuts)

  // The runtime grows a large list without copying it, which test/memory.stet checks.
  growth = gaps.sum()
  columns.grow_by(growth, 0)
  values.grow_by(growth, V.zero)
  open_gaps(gaps, edit offsets, edit columns, edit values)
  spec (opened_columns, opened_values) = (columns, values)
  spec opened = Rows { offsets, columns: opened_columns, values: opened_values }
  prove every row, gap in gaps { has_behind_gap(opened, row, gap, stored) }
  merge_jobs(cuts, offsets, gaps, edit columns, edit values, batch)
  spec merged = Rows { offsets, columns, values }
  prove every row, gap in gaps { is_sum_of(merged.at(row), stored.at(row), batch.at(row)) } by {
    row_is_added(merged, opened, stored, batch, row, gap)
  }
}

fn count_gaps<V: Value>(stored: Rows<V>, batch: Rows<V>, cuts: [Int]) -> List<Size> {
  proved require can_add(stored, batch), are_cuts(cuts, 0, batch.offsets.size - 1)
  claim result.size == batch.offsets.size - 1
  claim every row, gap in result { gap == gap_for(stored, batch, row) }

  var gaps = List<Size>.filled(batch.offsets.size - 1, 0)
  parallel.parts(edit gaps, cuts, (job, edit own_gaps) => {
    invariant every row in 0..cuts[job] { gaps[row] == gap_for(stored, batch, row) }

    for i in 0..own_gaps.size {
      invariant every done in 0..i { own_gaps[done] == gap_for(stored, batch, cuts[job] + done) }

      row = cuts[job] + i
      own_gaps[i] = count_new(stored.row(row).columns, batch.row(row).columns)
    }
  })

  gaps
}

// Moves the rows into the room at the lists' ends, last first, so that each entry moves once.
fn open_gaps<V: Value>(gaps: [Size], edit offsets: [Int], edit columns: [u32], edit values: [V]) {
  spec given = Rows { offsets: old offsets, columns: old columns, values: old values }
  proved require offsets.size == gaps.size + 1, values.size == columns.size
  proved require are_offsets(offsets, columns.size - gaps.sum())
  claim are_offsets(offsets, columns.size)
  claim every row, gap in gaps {
    has_behind_gap(Rows { offsets, columns, values }, row, gap, given)
  }

  claim never allocates

  spec shifts = running_totals(gaps)
  spec var moved = gaps.size
  var end = offsets[gaps.size], shift = columns.size - end
  for row, gap in reverse gaps {
    invariant row <= moved <= gaps.size,
      end == given.offsets[moved],
      shift == shifts[row] == shifts[moved]
    invariant every i, offset in offsets {
      offset == given.offsets[i] + if i > row { shifts[i] } else { 0 }
    }

    invariant is_copied_to(given, columns, values, 0, end, 0)
    invariant every later in moved..gaps.size {
      is_copied_to(
        given,
        columns,
        values,
        given.offsets[later],
        given.offsets[later + 1],
        shifts[later + 1],
      )
    }

    offsets[row + 1] += shift

    // A row with no gap moves together with the one before it.
    if gap == 0 { continue }

    start = offsets[row]
    columns.copy_items(start, start + shift, end - start)
    values.copy_items(start, start + shift, end - start)
    shift -= gap
    end = start
    spec moved = row
  }
}

// Merges each job's rows on a core of its own. `columns` and `values` begin at the first job's.
fn merge_jobs<V: Value>(
  cuts: [Int],
  offsets: [Int],
  gaps: [Size],
  edit columns: [u32],
  edit values: [V],
  batch: Rows<V>,
) {
  spec first_row = cuts[0]
  spec end_row = cuts[cuts.size - 1]
  spec before = Row { columns: old columns, values: old values }
  require cuts.size >= 2, values.size == columns.size
  decreases cuts.size

  // This isn't a `proved require`, since Stet can't follow one through recursion on several cores.
  spec applies = are_cuts(cuts, first_row, end_row)
    and are_stretches(offsets, gaps, batch, first_row, end_row, columns.size)
  claim if applies {
    are_merged(Row { columns, values }, before, offsets, gaps, batch, first_row, end_row)
  }

  first = offsets[cuts[0]]
  if cuts.size <= 2 {
    for row in cuts[0]..cuts[1] {
      invariant if applies {
        are_merged(Row { columns, values }, before, offsets, gaps, batch, first_row, row)
      }

      invariant if applies {
        every at in offsets[row] - first..columns.size {
          columns[at] == before.columns[at] and identical(values[at], before.values[at])
        }
      }

      (start, end) = (offsets[row] - first, offsets[row + 1] - first)
      merge_row.merge(edit columns[start..end], edit values[start..end], gaps[row], batch.row(row))
    }

    return
  }

  half = cuts.size / 2
  middle = offsets[cuts[half]] - first
  columns.edit_split(middle, (edit low_columns, edit high_columns) => {
    values.edit_split(middle, (edit low_values, edit high_values) => {
      // allow(deep-input): each call has half of the jobs.
      _ = parallel.both_complete(
        () => merge_jobs(cuts[..=half], offsets, gaps, edit low_columns, edit low_values, batch),
        () => merge_jobs(cuts[half..], offsets, gaps, edit high_columns, edit high_values, batch),
      )
    })
  })
}
