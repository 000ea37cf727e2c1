// Removes the zeros from compressed rows. Row r is at offsets[r]..offsets[r + 1].
import parallel
import ./lanes { Lanes, lane_count }
import ./loops { prefetching }
import ./output { Output, write_back }
import ./pattern { are_offsets }
import ./value { Value }

// How many entries one core takes at a time.
const default_share = 1 << 15

// How many of the values before `end` aren't zero. That's where the one at `end` moves to.
pub spec fn kept_before<V: Value>(values: [V], end: Int) -> Int {
  values[..end.clamp(0, values.size)].count(value => value != V.zero)
}

// The given entries before `end` that aren't zero are at the front, unchanged and in order.
pub spec fn are_kept<V: Value>(
  columns: [u32],
  values: [V],
  given_columns: [u32],
  given_values: [V],
  end: Int,
) -> Bool {
  0 <= end <= min(given_columns.size, given_values.size) and every at in 0..end {
    to = kept_before(given_values, at)
    if given_values[at] != V.zero {
      to < kept_before(given_values, end) <= min(columns.size, values.size)
        and columns[to] == given_columns[at]
        and identical(values[to], given_values[at])
    }
  }
}

pub fn remove<V: Value>(edit offsets: [Int], edit columns: List<u32>, edit values: List<V>) {
  if values.size < max(2 * default_share, offsets.size) {
    remove_on_one_core(edit offsets, edit columns, edit values)
  } else {
    remove_in_waves(edit offsets, edit columns, edit values, default_share)
  }
}

fn remove_on_one_core<V: Value>(
  edit offsets: [Int],
  edit columns: List<u32>,
  edit values: List<V>,
) {
  require values.size == columns.size
  claim never allocates
  claim if are_offsets(old offsets, old values.size) {
    are_kept(columns, values, old columns, old values, old values.size)
      and columns.size == values.size == kept_before(old values, old values.size)
      and every row in 0..offsets.size {
        offsets[row] == kept_before(old values, (old offsets)[row])
      }
  }

  spec applies = are_offsets(offsets, values.size)
  var start = 0, kept = 0
  for row in 1..offsets.size {
    invariant every later in row..offsets.size { offsets[later] == (old offsets)[later] }
    invariant if applies {
      start == (old offsets)[row - 1]
        and has_reached(start, kept, columns, values, old columns, old values)
    }

    invariant if applies {
      every done in 0..row {
        offsets[done] == kept_before(old values, (old offsets)[done])
      }
    }

    for at in start..offsets[row] {
      invariant if applies {
        has_reached(at, kept, columns, values, old columns, old values)
      }

      value = values[at]
      columns[kept] = columns[at]
      values[kept] = value
      kept += Int(value != V.zero)
    }

    start = replace(edit offsets[row], kept)
  }

  columns.truncate(kept)
  values.truncate(kept)
}

// The entries before `at` are done, and left `kept` of them. The others haven't been touched.
spec fn has_reached<V: Value>(
  at: Int,
  kept: Int,
  columns: [u32],
  values: [V],
  given_columns: [u32],
  given_values: [V],
) -> Bool {
  columns.size == values.size == given_columns.size == given_values.size
    and are_kept(columns, values, given_columns, given_values, at)
    and kept == kept_before(given_values, at)
    and every later in at..values.size {
      columns[later] == given_columns[later] and identical(values[later], given_values[later])
    }
}

fn remove_in_waves<V: Value>(
  edit offsets: [Int],
  edit columns: List<u32>,
  edit values: List<V>,
  share: u16,
) {
  // Nothing before the first zero has to move.
  first_zero = parallel.find_where(values, value => value == V.zero) else return
  var kept = first_zero
  var row = offsets[1..].partition_point(end => end <= kept)
  var lanes = Lanes.new(Output<V> {})
  for wave in first_zero..values.size by lane_count * Int(share) {
    lanes.run((k, edit output) => {
      start = min(wave + k * share, values.size)
      end = min(start + share, values.size)
      later = offsets[row + 1..]
      ends = later[later.partition_point(at => at <= start)..later.partition_point(at => at <= end)]
      keep_nonzero(start, ends, columns[start..end], values[start..end], edit output)
    })

    outputs: List<read Output<V>> = List.filled_by(lane_count, k => lanes.get(k))
    write_back(outputs, kept, edit offsets[row + 1..], edit columns, edit values)
    kept += outputs.sum(output => output.values.size)
    row += outputs.sum(output => output.ends.size)
  }

  columns.truncate(kept)
  values.truncate(kept)
}

// The entries begin at `start`, and `ends` has the ends of the rows that end among them.
simd fn keep_nonzero<V: Value>(
  start: Size,
  ends: [Int],
  columns: [u32],
  values: [V],
  edit output: Output<V>,
) {
  require values.size == columns.size < 1 << 16

  output.columns.grow_to(values.size, 0)
  output.values.grow_to(values.size, V.zero)
  edit kept_columns = output.columns[..values.size]
  edit kept_values = output.values[..values.size]
  var kept_so_far = List.filled(values.size, u16(0)), kept = 0
  prefetching(
    values.size,
    i => values.prefetch(i + 256),
    i => {
      value = values[i]
      kept_columns[kept] = columns[i]
      kept_values[kept] = value
      kept += Int(value != V.zero)
      kept_so_far[i] = u16(kept)
    },
  )

  output.columns.truncate(kept)
  output.values.truncate(kept)
  output.ends = ends.map(end => Int(kept_so_far[end - start - 1]))
}
