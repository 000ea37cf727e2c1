// Adds a sorted batch to a matrix's compressed rows, within their own lists.
//
// Each row's new columns are counted, and the stored entries move up to leave a gap of that size at
// the row's start. Each row is then merged within its own stretch.
import ./merge_row { Row, count_new }
import ./value { Value }

// Row r is at offsets[r]..offsets[r + 1].
pub data Rows<V: Value> { offsets: [Int], columns: [u32], values: [V] }

inline fn Rows.row(self, row: Int) -> Row<V> {
  (start, end) = (@offsets[row], @offsets[row + 1])
  Row { columns: @columns[start..end], values: @values[start..end] }
}

// Returns the row and column of the first sum that the batch would take out of its type's range.
pub fn find_overflow<V: Value>(stored: Rows<V>, batch: Rows<V>) -> (u32, u32)? {
  if not V.can_overflow { return none }

  for row in 0..batch.offsets.size - 1 {
    if merge_row.find_overflow(stored.row(row), batch.row(row)) is some(column) {
      return (u32(row), column)
    }
  }

  none
}

// Sums wrap, so ask `find_overflow` first.
pub fn add<V: Value>(
  edit offsets: [Int],
  edit columns: List<u32>,
  edit values: List<V>,
  batch: Rows<V>,
) {
  gaps = count_gaps(Rows { offsets, columns, values }, batch)

  // The runtime grows a large list without copying it, which test/memory.stet checks.
  growth = gaps.sum()
  columns.grow_by(growth, 0)
  values.grow_by(growth, V.zero)
  open_gaps(gaps, edit offsets, edit columns, edit values)
  for row, gap in gaps {
    (start, end) = (offsets[row], offsets[row + 1])
    merge_row.merge(edit columns[start..end], edit values[start..end], gap, batch.row(row))
  }
}

fn count_gaps<V: Value>(stored: Rows<V>, batch: Rows<V>) -> List<Size> {
  List.filled_by(batch.offsets.size - 1, row => {
    count_new(stored.row(row).columns, batch.row(row).columns)
  })
}

// Moves the rows into the room at the lists' ends, last first, so that each entry moves once.
fn open_gaps<V: Value>(gaps: [Size], edit offsets: [Int], edit columns: [u32], edit values: [V]) {
  var end = offsets[gaps.size], shift = columns.size - end
  for row, gap in reverse gaps {
    offsets[row + 1] += shift

    // A row with no gap moves together with the one before it.
    if gap == 0 { continue }

    start = offsets[row]
    columns.copy_items(start, start + shift, end - start)
    values.copy_items(start, start + shift, end - start)
    shift -= gap
    end = start
  }
}
