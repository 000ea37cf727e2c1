// Lets several cores finish rows side by side, and then writes them back with no gaps between.
import parallel
import ./lanes { Lanes, lane_count }

// Outputs are written back in this many equal parts, so that each core mostly writes what it made.
pub const part_count = 16 * lane_count

// Some rows that a core has finished. `ends` has the end of each in `columns` and `values`.
pub data Output<V: Plain> { ends: List<Int> = [], columns: List<u32> = [], values: List<V> = [] }

pub fn Output.clear(edit self) {
  @ends.clear()
  @columns.clear()
  @values.clear()
}

// Writes the outputs one after another from `start`. `ends` begins at the first one's first row.
pub fn write_back<V: Plain>(
  outputs: [read Output<V>],
  start: Size,
  edit ends: [Int],
  edit columns: [u32],
  edit values: [V],
) {
  column_lists = outputs.map(output => output.columns[..])
  value_lists = outputs.map(output => output.values[..])
  size = value_lists.sum(list => list.size)
  part = size / part_count + 1
  edit new_columns = columns[start..start + size]
  edit new_values = values[start..start + size]
  parallel.each_index(size.ceil_div(part), k => {
    copy_joined(column_lists, k * part, edit new_columns.chunk_up_to(k, part))
    copy_joined(value_lists, k * part, edit new_values.chunk_up_to(k, part))
  })

  rows = outputs.sum(output => output.ends.size)
  ends[..rows].parallel_chunks(
    rows / part_count + 1,
    (row, edit some_ends) => write_ends(outputs, start, row, edit some_ends),
  )
}

// Fills `to` from the lists laid end to end, leaving out their first `skipped` items.
pub fn copy_joined<T: Plain>(lists: [[T]], skipped: Size, edit to: [T]) {
  var at = -skipped
  for list in lists {
    (start, end) = (max(at, 0), min(at + list.size, to.size))
    if start < end { to[start..end].copy_from(list[start - at..end - at]) }
    at += list.size
  }
}

simd fn write_ends<V: Plain>(
  outputs: [read Output<V>],
  start: Size,
  skipped: Size,
  edit ends: [Int],
) {
  var at = -skipped, offset = start
  for output in outputs {
    for row in max(at, 0)..min(at + output.ends.size, ends.size) {
      ends[row] = offset + output.ends[row - at]
    }

    at += output.ends.size
    offset += output.values.size
  }
}
