// Lets several cores finish rows side by side, and then writes them back with no gaps between.
import parallel

// How many outputs are made side by side. A package can't ask how many cores there are.
pub const lane_count = 4

// Some rows that a core has finished. `ends` has the end of each in `columns` and `values`.
pub data Output<V: Plain> { ends: List<Int> = [], columns: List<u32> = [], values: List<V> = [] }

pub fn Output.clear(edit self) {
  @ends.clear()
  @columns.clear()
  @values.clear()
}

pub fn total_size<V: Plain>(outputs: [Output<V>]) -> Size {
  outputs.sum(output => output.values.size)
}

// Writes the outputs one after another from `start`. `ends` begins at the first one's first row.
//
// Each core writes an equal part, which is mostly what it made itself. `parallel.parts` would hand
// the outputs to other cores, and reading another core's cache can be as slow as reading memory.
pub fn write_back<V: Plain>(
  outputs: [Output<V>],
  start: Size,
  edit ends: [Int],
  edit columns: [u32],
  edit values: [V],
) {
  edit new_ends = ends[..outputs.sum(output => output.ends.size)]
  edit new_columns = columns[start..start + total_size(outputs)]
  edit new_values = values[start..start + total_size(outputs)]
  (rows, size) = (new_ends.size / lane_count, new_values.size / lane_count)
  parallel.each_index(lane_count, k => {
    write_ends(outputs, start, k * rows, edit new_ends.chunk(k, rows))
    write_entries(
      outputs,
      k * size,
      edit new_columns.chunk(k, size),
      edit new_values.chunk(k, size),
    )
  })

  (rows_done, done) = (lane_count * rows, lane_count * size)
  write_ends(outputs, start, rows_done, edit new_ends[rows_done..])
  write_entries(outputs, done, edit new_columns[done..], edit new_values[done..])
}

fn write_entries<V: Plain>(
  outputs: [Output<V>],
  skipped: Size,
  edit columns: [u32],
  edit values: [V],
) {
  copy_joined(outputs.map(output => output.columns[..]), skipped, edit columns)
  copy_joined(outputs.map(output => output.values[..]), skipped, edit values)
}

// Fills `to` from the lists laid end to end, leaving out their first `skipped` items.
pub fn copy_joined<T: Plain>(lists: [[T]], skipped: Size, edit to: [T]) {
  var at = -skipped
  for list in lists {
    (start, end) = (max(at, 0), min(at + list.size, to.size))
    if start < end { to[start..end].copy_from(list[start - at..end - at]) }
    at += list.size
  }
}

simd fn write_ends<V: Plain>(outputs: [Output<V>], start: Size, skipped: Size, edit ends: [Int]) {
  var at = -skipped, offset = start
  for output in outputs {
    for row in max(at, 0)..min(at + output.ends.size, ends.size) {
      ends[row] = offset + output.ends[row - at]
    }

    at += output.ends.size
    offset += output.values.size
  }
}
