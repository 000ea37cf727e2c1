// Removes the zeros from compressed rows. Row r is at offsets[r]..offsets[r + 1].
import parallel
import ./lanes { Lanes, lane_count }
import ./loops { prefetching }
import ./output { Output, write_back }
import ./value { Value }

// How many entries one core takes at a time.
const default_share = 1 << 15

pub fn remove<V: Value>(edit offsets: [Int], edit columns: List<u32>, edit values: List<V>) {
  if values.size < max(2 * default_share, offsets.size) {
    remove_on_one_core(edit offsets, edit columns, edit values)
  } else {
    remove_in_waves(edit offsets, edit columns, edit values, default_share)
  }
}

fn remove_on_one_core<V: Value>(
  edit offsets: [Int],
  edit columns: List<u32>,
  edit values: List<V>,
) {
  require values.size == columns.size
  claim never allocates

  var start = 0, kept = 0
  for edit end in offsets[1..] {
    for at in start..end {
      value = values[at]
      columns[kept] = columns[at]
      values[kept] = value
      kept += Int(value != V.zero)
    }

    start = replace(edit end, kept)
  }

  columns.truncate(kept)
  values.truncate(kept)
}

fn remove_in_waves<V: Value>(
  edit offsets: [Int],
  edit columns: List<u32>,
  edit values: List<V>,
  share: u16,
) {
  // Nothing before the first zero has to move.
  first_zero = parallel.find_where(values, value => value == V.zero) else return
  var kept = first_zero
  var row = offsets[1..].partition_point(end => end <= kept)
  var lanes = Lanes.new(Output<V> {})
  for wave in first_zero..values.size by lane_count * Int(share) {
    lanes.run((k, edit output) => {
      start = min(wave + k * share, values.size)
      end = min(start + share, values.size)
      later = offsets[row + 1..]
      ends = later[later.partition_point(at => at <= start)..later.partition_point(at => at <= end)]
      keep_nonzero(start, ends, columns[start..end], values[start..end], edit output)
    })

    outputs: List<read Output<V>> = List.filled_by(lane_count, k => lanes.get(k))
    write_back(outputs, kept, edit offsets[row + 1..], edit columns, edit values)
    kept += outputs.sum(output => output.values.size)
    row += outputs.sum(output => output.ends.size)
  }

  columns.truncate(kept)
  values.truncate(kept)
}

// The entries begin at `start`, and `ends` has the ends of the rows that end among them.
simd fn keep_nonzero<V: Value>(
  start: Size,
  ends: [Int],
  columns: [u32],
  values: [V],
  edit output: Output<V>,
) {
  require values.size == columns.size < 1 << 16

  output.columns.grow_to(values.size, 0)
  output.values.grow_to(values.size, V.zero)
  edit kept_columns = output.columns[..values.size]
  edit kept_values = output.values[..values.size]
  var kept_so_far = List.filled(values.size, u16(0)), kept = 0
  prefetching(
    values.size,
    i => values.prefetch(i + 256),
    i => {
      value = values[i]
      kept_columns[kept] = columns[i]
      kept_values[kept] = value
      kept += Int(value != V.zero)
      kept_so_far[i] = u16(kept)
    },
  )

  output.columns.truncate(kept)
  output.values.truncate(kept)
  output.ends = ends.map(end => Int(kept_so_far[end - start - 1]))
}
